// Moves numbers between the caller's lists and rows that hold one number from each system.

// Returns `f(lane)` for each lane.
pub inline fn per_lane<n, T: Copy>(f: fn(Size) -> T) -> [T; n] {
  var all = [f(0); n]
  for lane in 1..n { all[lane] = f(lane) }
  all
}

// Lane k of row i is `sources[k][i]`, or `padding` if that list has ended.
pub simd fn interleave<n>(sources: [[F64]; n], size: Size, padding: F64) -> List<[F64; n]> {
  // The lists are scattered in memory, and often end before the processor would fetch ahead itself.
  // So this asks for the first 2 KB of all of them, a cache line at a time.
  for at in 0..min(size, 256) by 8 {
    for source in sources { source.prefetch(at) }
  }

  var rows = List.filled(size, [padding; n])

  // As far as all the lists reach, four numbers from each of four lists are moved at once.
  var tiled = if n % 4 == 0 { size } else { 0 }
  for source in sources { tiled = min(tiled, source.size - source.size % 4) }
  for quarter in 0..n / 4 {
    lane = 4 * quarter
    a = sources[lane][..tiled]
    b = sources[lane + 1][..tiled]
    c = sources[lane + 2][..tiled]
    d = sources[lane + 3][..tiled]
    for at in 0..tiled - 3 by 4 {
      tile = transposed([four_at(a, at), four_at(b, at), four_at(c, at), four_at(d, at)])
      for i in 0..4 {
        for k in 0..4 { rows[at + i][lane + k] = tile[i][k] }
      }
    }
  }

  for lane, source in sources {
    for i in tiled..source.size { rows[i][lane] = source[i] }
  }

  rows
}

pub fn lane_of<n>(rows: [[F64; n]], lane: Size) -> List<F64> {
  require lane < n

  rows.map(row => row[lane])
}

inline fn four_at(source: [F64], at: Size) -> [F64; 4] {
  require at + 4 <= source.size

  var four = [0.0; 4]
  for k in 0..4 { four[k] = source[at + k] }
  four
}

// Each of the eight inner arrays that this makes is one shuffle instruction.
inline fn transposed(tile: [[F64; 4]; 4]) -> [[F64; 4]; 4] {
  even_top = [tile[0][0], tile[1][0], tile[0][2], tile[1][2]]
  odd_top = [tile[0][1], tile[1][1], tile[0][3], tile[1][3]]
  even_bottom = [tile[2][0], tile[3][0], tile[2][2], tile[3][2]]
  odd_bottom = [tile[2][1], tile[3][1], tile[2][3], tile[3][3]]
  [
    [even_top[0], even_top[1], even_bottom[0], even_bottom[1]],
    [odd_top[0], odd_top[1], odd_bottom[0], odd_bottom[1]],
    [even_top[2], even_top[3], even_bottom[2], even_bottom[3]],
    [odd_top[2], odd_top[3], odd_bottom[2], odd_bottom[3]],
  ]
}
