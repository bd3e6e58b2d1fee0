// Moves numbers between the caller's lists and rows that hold one number from each system.

must only panic explicitly

// The lists are scattered in memory, and often end before the processor would fetch ahead itself.
// A loop that calls this for each row asks for all of them, one cache line at a time.
pub inline fn prefetch_for_row<n>(lists: [[F64]; n], row: Size) {
  if n > 1 { lists[row % n].prefetch(row) }
}

// Whether a lane starts with these numbers, times `scale`.
pub spec fn is_scaled_into<n>(list: [F64], scale: F64, rows: [[F64; n]], lane: Int) -> Bool {
  0 <= lane < n
    and list.size <= rows.size
    and every i in 0..list.size { identical(rows[i][lane], scale * list[i]) }
}

// Whether these numbers are the start of a lane, times `scale`.
pub spec fn is_scaled_from<n>(list: [F64], scale: F64, rows: [[F64; n]], lane: Int) -> Bool {
  0 <= lane < n
    and list.size <= rows.size
    and every i in 0..list.size { identical(list[i], scale * rows[i][lane]) }
}

// Sets lane k of row i to `scale * sources[k][i]`, or to `padding` if that list has ended. The
// first list is the longest, and the last is the shortest.
pub simd fn interleave<n>(sources: [[F64]; n], scale: F64, padding: F64, edit rows: [[F64; n]]) {
  require sources[0].size == rows.size
  proved require every k in 0..n { sources[n - 1].size <= sources[k].size <= rows.size }

  claim every k in 0..n { is_scaled_into(sources[k], scale, rows, k) }

  if n == 1 {
    for i, number in sources[0] { rows[i][0] = scale * number }
    return
  }

  tiled = tiled_size(n, sources[n - 1].size)
  if tiled > 0 {
    for next in 0..tiled by 8 {
      invariant every k in 0..n {
        every i in 0..min(next, tiled) { identical(rows[i][k], scale * sources[k][i]) }
      }

      at = min(next, tiled - 8)
      var tile = [[0.0; 8]; 8]
      for k in 0..n {
        eight = sources[k][at..at + 8]
        for i in 0..8 { tile[k][i] = eight[i] }
      }

      turned = transposed(tile)
      edit out = rows[at..at + 8]
      for i in 0..8 {
        for k in 0..n { out[i][k] = scale * turned[i][k] }
      }
    }
  }

  for i in tiled..rows.size {
    for k in 0..n { rows[i][k] = padding }
  }

  for lane, source in sources {
    for i in tiled..source.size { rows[i][lane] = scale * source[i] }
  }
}

pub fn interleaved<n>(sources: [[F64]; n], padding: F64) -> List<[F64; n]> {
  proved require every k in 0..n { sources[n - 1].size <= sources[k].size <= sources[0].size }

  claim result.size == sources[0].size
  claim every k in 0..n {
    every i in 0..sources[k].size { identical(result[i][k], sources[k][i]) }
  }

  var rows = List.filled(sources[0].size, [0.0; n])
  interleave(sources, 1.0, padding, edit rows)
  prove every k in 0..n {
    every i in 0..sources[k].size { identical(rows[i][k], sources[k][i]) }
  } by {
    one_changes_nothing(sources[k][i])
  }

  rows
}

internal proof fn one_changes_nothing(number: F64) { claim identical(1.0 * number, number) }

// The opposite: fills each list from its lane, times `scale`.
pub simd fn deinterleave<n>(rows: [[F64; n]], scale: F64, edit lists: [List<F64>; n]) {
  require lists[0].size == rows.size
  proved require every k in 0..n { lists[n - 1].size <= lists[k].size <= rows.size }

  claim every k in 0..n { lists[k].size == (old lists)[k].size }
  claim every k in 0..n { is_scaled_from(lists[k], scale, rows, k) }

  tiled = tiled_size(n, lists[n - 1].size)
  if tiled > 0 {
    for next in 0..tiled by 8 {
      invariant every k in 0..n {
        every i in 0..min(next, tiled) { identical(lists[k][i], scale * rows[i][k]) }
      }

      at = min(next, tiled - 8)
      var tile = [[0.0; 8]; 8]
      eight_rows = rows[at..at + 8]
      for i in 0..8 {
        for k in 0..n { tile[i][k] = scale * eight_rows[i][k] }
      }

      turned = transposed(tile)
      for k in 0..n {
        edit eight = lists[k][at..at + 8]
        for i in 0..8 { eight[i] = turned[k][i] }
      }
    }
  }

  for lane in 0..n {
    invariant every k in 0..n {
      every i in 0..tiled { identical(lists[k][i], scale * rows[i][k]) }
    }

    invariant every k in 0..lane { is_scaled_from(lists[k], scale, rows, k) }

    edit list = lists[lane][..]
    for i in tiled..list.size { list[i] = scale * rows[i][lane] }
  }
}

pub fn lane_of<n>(rows: [[F64; n]], lane: Size) -> List<F64> {
  require lane < n

  rows.map(row => row[lane])
}

// As far as all the lists reach, eight numbers from each of eight lists are moved at once. The last
// of those tiles may overlap the one before.
inline fn tiled_size(lanes: Size, shortest: Size) -> Size {
  if lanes == 8 and shortest >= 8 { shortest } else { 0 }
}

type Eight = [F64; 8]

// With AVX-512, each call of a helper here is one shuffle instruction.
inline fn transposed(tile: [Eight; 8]) -> [Eight; 8] {
  claim every i in 0..8 {
    every k in 0..8 { identical(result[i][k], tile[k][i]) }
  }

  dealt(dealt(paired(tile)))
}

inline fn paired(t: [Eight; 8]) -> [Eight; 8] {
  [
    evens(t[0], t[1]),
    evens(t[2], t[3]),
    evens(t[4], t[5]),
    evens(t[6], t[7]),
    odds(t[0], t[1]),
    odds(t[2], t[3]),
    odds(t[4], t[5]),
    odds(t[6], t[7]),
  ]
}

inline fn dealt(t: [Eight; 8]) -> [Eight; 8] {
  [
    even_pairs(t[0], t[1]),
    even_pairs(t[2], t[3]),
    even_pairs(t[4], t[5]),
    even_pairs(t[6], t[7]),
    odd_pairs(t[0], t[1]),
    odd_pairs(t[2], t[3]),
    odd_pairs(t[4], t[5]),
    odd_pairs(t[6], t[7]),
  ]
}

inline fn evens(a: Eight, b: Eight) -> Eight { [a[0], b[0], a[2], b[2], a[4], b[4], a[6], b[6]] }
inline fn odds(a: Eight, b: Eight) -> Eight { [a[1], b[1], a[3], b[3], a[5], b[5], a[7], b[7]] }

inline fn even_pairs(a: Eight, b: Eight) -> Eight {
  [a[0], a[1], a[4], a[5], b[0], b[1], b[4], b[5]]
}

inline fn odd_pairs(a: Eight, b: Eight) -> Eight {
  [a[2], a[3], a[6], a[7], b[2], b[3], b[6], b[7]]
}
