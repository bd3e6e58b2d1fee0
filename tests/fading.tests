import random
import tridiagonal { Matrix, factor, solve }
import ./plain { expect_satisfies, largest, textbook }
import ./samples { matrix_of, numbers, solve_every_way, solve_one, uniform }

type Cells = Int where 2 <= it <= 400

fn hot_cell(size: Size, at: Size, heat: F64) -> List<F64> {
  List.filled_by(size, i => if i == at { heat } else { 0.0 })
}

test "heat from one cell keeps its digits as it fades, down to about 1e-300" (
  sizes: [Cells; 5],
  seed: u32,
) {
  var rng = random.new(seed)
  matrices = sizes.map(size => {
    links = List.filled_by(2, _ => numbers(edit rng, size).map(entry => 0.01 * entry - 0.02))
    matrix_of(links[0], [1.05].repeat(size), links[1], is_ring: false)
  })

  right_sides = sizes.map(size => hot_cell(size, rng.below(size), 1.0))
  for system, answer in solve(matrices, right_sides) {
    solution = answer.solution()
    expect solution.method == :lanes
    expect_satisfies(matrices[system], right_sides[system], solution)
    for i, unknown in textbook(matrices[system], right_sides[system]) {
      expect solution.x[i].is_near(unknown, 1e-12 * unknown + 2.0 * F64.smallest_normal())
      expect solution.x[i] == 0.0 or solution.x[i] >= F64.smallest_normal()
    }
  }
}

test "heat fades alike both ways round a ring" {
  hot = each(0, 1, 150, 299, 599)
  x = solve_one(uniform(600, -0.05, 1.1, -0.05, true), hot_cell(600, hot, 1.0)).solution().x
  expect x[(hot + 220) % 600] > 0.0 and x[(hot + 300) % 600] == 0.0
  for distance in 1..300 {
    (ahead, behind) = (x[(hot + distance) % 600], x[(hot + 600 - distance) % 600])
    expect ahead.is_near(behind, 1e-12 * ahead + 2.0 * F64.smallest_normal())
  }
}

test "a huge or a faint source of heat stays in the lanes" {
  matrix = uniform(60, -0.05, 1.1, -0.05, is_ring: each(false, true))
  right_side = hot_cell(60, 20, each(1e300, 1e230, 1e-275, 1e-285, 0.0))
  for answer in solve([matrix; 3], [right_side; 3]) {
    expect answer.solution().method == :lanes
    expect_satisfies(matrix, right_side, answer.solution())
  }
}

test "a rod whose ends are held at zero cools all the way" {
  factors = factor([uniform(16, -1.0, 3.0, -1.0, is_ring: false)])
  var heat = [[1.0].repeat(16)]
  for step in 1..=30_000 {
    expect factors.solve_in_place(edit heat)[0] is :solved(_, :lanes)
    if step == 20_000 { expect largest(heat[0]).is_near(1.734248472e-291, 1e-300) }
  }

  expect largest(heat[0]) == 0.0
}

test "a faint system keeps its digits, alone or beside a warm one" {
  matrix = uniform(3, 1.0, 4.0, 1.0, is_ring: false)
  (faint, warm) = ([6e-300, 12e-300, 14e-300].list(), [6.0, 12.0, 14.0].list())
  answer = solve_every_way([matrix], [faint])[0]
  for i, unknown in [1e-300, 2e-300, 3e-300] {
    expect answer.solution().x[i].is_near(unknown, 1e-14 * unknown)
  }

  expect solve_every_way([matrix; 4], [warm, faint, warm, warm])[1] == answer
}
