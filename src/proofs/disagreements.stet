// Why the places that src/disagreements.stet finds are the right ones.

part of disagreements

spec fn all_rise(lattice: Lattice, paths: [List<Int>]) -> Bool {
  every path in paths { rises(lattice, path) }
}

proof fn unbroken_paths_rise(lattice: Lattice, paths: [List<Int>]) {
  require runs_forward(lattice), every path in paths { is_unbroken(lattice, path) }
  claim all_rise(lattice, paths)

  prove every path in paths { rises(lattice, path) } by { unbroken_path_rises(lattice, path) }
}

// Where a path has got to after its first `count` tokens.
spec fn position_before(lattice: Lattice, path: [Int], count: Int) -> Int {
  if 0 < count <= path.size { end_of(lattice, path[count - 1]) } else { lattice.start }
}

proof fn nothing_shared_inside(lattice: Lattice, paths: [List<Int>], rank: Int, at: Int) {
  require all_rise(lattice, paths), 0 <= rank < paths.size, 0 <= at < paths[rank].size

  spec token = paths[rank][at]
  claim position_before(lattice, paths[rank], at) == start_of(lattice, token)
  claim every position in start_of(lattice, token) + 1..end_of(lattice, token) {
    not is_shared(lattice, paths, position)
  }
}

proof fn slice_is_between(lattice: Lattice, path: [Int], from: Int, to: Int, first: Int, end: Int) {
  require 0 <= first <= path.size, 0 <= end <= path.size, from <= to
  require every at, token in path { (at < first) == (end_of(lattice, token) <= from) }
  require every at, token in path { (at < end) == (end_of(lattice, token) <= to) }
  claim first <= end and path[first..end] == tokens_between(lattice, path, from, to)

  prove tokens_between(lattice, path[..first], from, to) == []
  prove tokens_between(lattice, path[first..end], from, to) == path[first..end]
}

// The places account for the input up to a position.
spec fn are_right_up_to(
  lattice: Lattice,
  paths: [List<Int>],
  places: [Disagreement],
  position: Int,
) -> Bool {
  (every place in places {
    place.to <= position
      and is_stretch(lattice, paths, place.from, place.to)
      and place.choices.size >= 2
      and has_right_choices(lattice, paths, place.from, place.to, place.choices)
  })
    and (every at in 1..places.size { places[at - 1].to <= places[at].from })
    and every path in paths {
      every token in path {
        if end_of(lattice, token) <= position {
          is_contested(paths, token)
            == any place in places { lies_in(lattice, token, place.from, place.to) }
        }
      }
    }
}

// No token reaches across a position that every reading passes.
proof fn stays_in_stretch(
  lattice: Lattice,
  paths: [List<Int>],
  from: Int,
  to: Int,
  rank: Int,
  at: Int,
) {
  require all_rise(lattice, paths), is_stretch(lattice, paths, from, to)
  require 0 <= rank < paths.size, 0 <= at < paths[rank].size

  spec token = paths[rank][at]
  claim lies_in(lattice, token, from, to) == (from < end_of(lattice, token) <= to)
}

// A token that every reading takes is a whole stretch, with no other way across it.
proof fn is_the_only_way(
  lattice: Lattice,
  paths: [List<Int>],
  from: Int,
  to: Int,
  token: Int,
  rank: Int,
) {
  require all_rise(lattice, paths), is_stretch(lattice, paths, from, to), 0 <= rank < paths.size
  require lies_in(lattice, token, from, to), not is_contested(paths, token)
  claim tokens_between(lattice, paths[rank], from, to) == [token]

  prove every path in paths { passes(lattice, path, start_of(lattice, token)) } by {
    if path.find(token) is some(at) {
      prove position_before(lattice, path, at) == start_of(lattice, token)
    }
  }

  prove is_shared(lattice, paths, end_of(lattice, token))

  if paths[rank].find(token) is some(at) {
    slice_is_between(lattice, paths[rank], from, to, at, at + 1)
  }
}

proof fn contested_if_choices(
  lattice: Lattice,
  paths: [List<Int>],
  from: Int,
  to: Int,
  choices: [Choice],
  rank: Int,
  at: Int,
) {
  require all_rise(lattice, paths), is_stretch(lattice, paths, from, to)
  require has_right_choices(lattice, paths, from, to, choices)
  require 0 <= rank < paths.size, 0 <= at < paths[rank].size

  spec token = paths[rank][at]
  claim lies_in(lattice, token, from, to) == (from < end_of(lattice, token) <= to)
  claim if lies_in(lattice, token, from, to) { is_contested(paths, token) == (choices.size >= 2) }

  stays_in_stretch(lattice, paths, from, to, rank, at)
  if not lies_in(lattice, token, from, to) { return }
  if choices.size >= 2 and not is_contested(paths, token) {
    is_the_only_way(lattice, paths, from, to, token, choices[0].readings[0])
    is_the_only_way(lattice, paths, from, to, token, choices[1].readings[0])
  }
}

proof fn one_more_place(
  lattice: Lattice,
  paths: [List<Int>],
  places: [Disagreement],
  place: Disagreement,
) {
  require all_rise(lattice, paths), are_right_up_to(lattice, paths, places, place.from)
  require is_stretch(lattice, paths, place.from, place.to), place.choices.size >= 2
  require has_right_choices(lattice, paths, place.from, place.to, place.choices)
  claim are_right_up_to(lattice, paths, places + [place], place.to)

  prove every rank, path in paths {
    every at, token in path {
      if end_of(lattice, token) <= place.to {
        is_contested(paths, token)
          == any each in places + [place] { lies_in(lattice, token, each.from, each.to) }
      }
    }
  } by {
    contested_if_choices(lattice, paths, place.from, place.to, place.choices, rank, at)
  }
}
