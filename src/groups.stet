// Finds the lines of crossings that are alike. Alike threads share a shaft, and alike rows share
// their pedals.

// `kinds` has each different line once, in order of first appearance. Line i is
// `kinds[kind_of[i]]`.
pub data Groups { kinds: List<List<Bool>>, kind_of: List<Size> }

pub fn group(lines: [List<Bool>]) -> Groups {
  claim result.kind_of.size == lines.size
  claim every i in 0..lines.size {
    result.kind_of[i] < result.kinds.size and result.kinds[result.kind_of[i]] == lines[i]
  }

  claim every a in 0..result.kinds.size {
    every b in 0..a { result.kinds[a] != result.kinds[b] }
  }

  claim every kind in 0..result.kinds.size { result.kind_of.has(kind) }
  claim every i in 0..lines.size {
    every kind in 0..result.kind_of[i] {
      any earlier in 0..i { result.kind_of[earlier] == kind }
    }
  }

  var kinds = List<List<Bool>>(), kind_of = List<Size>(), seen = Map<List<Bool>, Size>()
  for line in lines {
    invariant every key, kind in seen { kind < kinds.size and kinds[kind] == key }

    if seen.get(line) is some(kind) {
      kind_of.push(kind)
    } else {
      seen[line] = kinds.size
      kind_of.push(kinds.size)
      kinds.push(line)
    }
  }

  Groups { kinds, kind_of }
}

test "alike lines get one number, in order of first appearance" {
  groups = group([[true, false], [false, false], [true, false], [false, true]])
  expect groups.kind_of == [0, 1, 0, 2]
  expect groups.kinds == [[true, false], [false, false], [false, true]]
}
