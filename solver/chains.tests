import random

const no_cutoffs = Cutoffs { floor: 0.0, smallest: 0.0, least: 0.0 }

fn nothing_upcoming<n>() -> Upcoming<n> {
  Upcoming { right_sides: [[]; n], solutions: [[]; n], factors: [[]; 3] }
}

fn factor_one(lower: [F64], diagonal: [F64], upper: [F64]) -> (Chains<1>, Health<1>) {
  given = Diagonals { lower: [lower], diagonal: [diagonal], upper: [upper] }
  (chains, _) = Chains<1>.factor(given, given)
  var ratios = List.filled(diagonal.size, [0.0])
  (chains, chains.health(edit ratios))
}

test "two systems of different lengths are solved side by side" {
  (lower, twos, upper) = ([0.0, 1.0, 1.0], [2.0; 3], [1.0, 1.0, 0.0])
  given = Diagonals {
    lower: [lower[..], lower[..1]],
    diagonal: [twos[..], twos[..1]],
    upper: [upper[..], upper[2..]],
  }

  (chains, _) = Chains<2>.factor(given, given)
  var x = [[0.0; 2]; 3], ratios = [[0.0; 2]; 3]
  expect chains.health(edit ratios).is_sound == [true, true]

  right_side = [[4.0, 10.0], [8.0, 0.0], [8.0, 0.0]]
  chains.sweep_down(right_side, [0.0; 2], 0.0, edit x, edit ratios, given.lower)
  leftover = chains.sweep_up_and_check(
    right_side,
    [0.0; 2],
    no_cutoffs,
    edit x,
    ratios,
    nothing_upcoming<2>(),
  )
  for i, expected in [1.0, 2.0, 3.0] { expect x[i][0].is_near(expected, 1e-14) }
  expect x.map(row => row[1]) == [5.0, 0.0, 0.0]
  expect leftover.is_small == [true, true]
}

test "a lane isn't sound if a pivot is small, zero or not a number" {
  (_, health) = factor_one([0.0, 1.0], [each(1e-3, 0.0, F64.nan()), 1.0], [1.0, 0.0])
  expect health.is_sound == [false]
}

test "the condition of the second difference is found" {
  // Its inverse takes the rows' weights, which are under 5, to nearly 5 n^2 / 8.
  (_, health) = factor_one([-1.0; 999], [2.0; 999], [-1.0; 999])
  expect health.is_sound == [true]
  expect health.condition[0].is_near(625_000.0, 1000.0)
}

// Checks these unknowns against 2x + y = 3 and x + 4y = 5. With no ratios, the sweep keeps them.
fn leftover_of(x: F64, y: F64) -> Leftover<1> {
  (chains, _) = factor_one([0.0, 1.0], [2.0, 4.0], [1.0, 0.0])
  var unknowns = [[x], [y]]
  Chains { ..chains, diagonal: [[2.0], [4.0]] }.sweep_up_and_check(
    [[3.0], [5.0]],
    [0.0],
    no_cutoffs,
    edit unknowns,
    [[0.0]; 2],
    nothing_upcoming<1>(),
  )
}

test "a wrong unknown shows in the leftover" {
  expect leftover_of(1.0, 1.0) == Leftover { residual: [0.0], is_small: [true], largest: [1.0] }
  expect leftover_of(1.0, 1.5) == Leftover { residual: [2.0], is_small: [false], largest: [1.5] }

  wrong = each(1.0 + 1e-12, F64.infinity(), F64.nan())
  expect leftover_of(1.0, wrong).is_small == [false]
  expect leftover_of(wrong, 1.0).is_small == [false]
}

test "the diagonal comes back exactly, whether or not it had to be kept" (rows: [[F64; 3]]) {
  lists = List.filled_by(3, k => rows.map(row => if row[k].is_nan() { 1.0 } else { row[k] }))
  (chains, _) = factor_one(lists[0], lists[1], lists[2])
  expect chains.diagonals(0, rows.size) == (lists[0], lists[1], lists[2])
}

test "the diagonal is only kept if the pivots have lost some of it" {
  (shrinking, _) = factor_one([0.0, 0.3, 0.7], [2.1, 2.3, 2.7], [0.1, 0.9, 0.0])
  expect shrinking.diagonal.is_empty()

  (growing, _) = factor_one([0.0, 0.3], [0.7, 1e-9], [0.9, 0.0])
  expect growing.diagonal == [[0.7], [1e-9]]
}

test "a lane that's barely dominant would pass the closer look too" (size: u8, seed: u32) {
  var rng = random.new(seed)
  links = List.filled_by(2, _ => List.filled_by(size, _ => rng.normal().powi(3)))
  diagonal = List.filled_by(size, i => {
    (1.00005 * (links[0][i].abs() + links[1][i].abs())).copysign(rng.normal())
  })

  given = Diagonals { lower: [links[0][..]], diagonal: [diagonal[..]], upper: [links[1][..]] }
  expect Chains<1>.factor(given, given).1 == [true]

  (_, health) = factor_one(links[0], diagonal, links[1])
  expect health.is_sound == [true] and health.condition[0] < 2e5
}

test "a row isn't dominant if it's only balanced, or its weight isn't finite" {
  expect is_dominant(-1.0, 2.001, -1.0)
  expect not is_dominant(-1.0, 2.0, -1.0) and not is_dominant(0.0, 0.0, 0.0)
  expect not is_dominant(1e308, each(1.5e308, F64.infinity(), F64.nan()), 0.0)
}

test "the least dominant row leaves a matrix's condition far under the lanes' limit" {
  // A ring of these rows has a condition of about 4 over the excess.
  excess = F64(1.0).ldexp(-each(1..=51))
  expect not is_dominant(-1.0, 2.0 + excess, -1.0) or 4.0 / excess < 1e5
}

test "a symmetric matrix keeps its two outer diagonals in one list" {
  middle = each(0.7, 0.8)
  (lower, diagonal, upper) =
    ([0.2, 0.3, 0.7].list(), [2.1, 2.3, 2.7].list(), [0.3, middle, 0.5].list())
  var chains = factor_one(lower, diagonal, upper).0
  chains.shrink()
  expect chains.own_upper.is_empty() == (middle == 0.7)
  expect chains.diagonals(0, 3) == (lower, diagonal, upper)
}
