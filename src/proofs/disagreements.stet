// Why the places that src/disagreements.stet finds are the right ones.

part of disagreements

spec fn all_rise(lattice: Lattice, readings: [Reading]) -> Bool {
  every reading in readings { rises(lattice, reading.path) }
}

proof fn unbroken_paths_rise(lattice: Lattice, readings: [Reading]) {
  require runs_forward(lattice), every reading in readings { is_unbroken(lattice, reading.path) }
  claim all_rise(lattice, readings)

  prove every reading in readings { rises(lattice, reading.path) } by {
    unbroken_path_rises(lattice, reading.path)
  }
}

// Where a path has got to after its first `count` tokens.
spec fn position_before(lattice: Lattice, path: [Int], count: Int) -> Int {
  if 0 < count <= path.size { end_of(lattice, path[count - 1]) } else { lattice.start }
}

proof fn nothing_shared_inside(lattice: Lattice, readings: [Reading], rank: Int, at: Int) {
  require all_rise(lattice, readings), 0 <= rank < readings.size, 0 <= at < readings[rank].path.size

  spec token = readings[rank].path[at]
  claim position_before(lattice, readings[rank].path, at) == start_of(lattice, token)
  claim every position in start_of(lattice, token) + 1..end_of(lattice, token) {
    not is_shared(lattice, readings, position)
  }
}

proof fn slice_is_between(lattice: Lattice, path: [Int], from: Int, to: Int, first: Int, end: Int) {
  require 0 <= first <= path.size, 0 <= end <= path.size, from <= to
  require every at, token in path { (at < first) == (end_of(lattice, token) <= from) }
  require every at, token in path { (at < end) == (end_of(lattice, token) <= to) }
  claim first <= end and path[first..end] == tokens_between(lattice, path, from, to)

  prove tokens_between(lattice, path[..first], from, to) == []
  prove tokens_between(lattice, path[first..end], from, to) == path[first..end]
}

// The places account for the input up to a position.
spec fn are_right_up_to(
  lattice: Lattice,
  readings: [Reading],
  places: [Disagreement],
  position: Int,
) -> Bool {
  (every place in places {
    place.to <= position
      and is_stretch(lattice, readings, place.from, place.to)
      and place.choices.size >= 2
      and has_right_choices(lattice, readings, place.from, place.to, place.choices)
  })
    and (every at in 1..places.size { places[at - 1].to <= places[at].from })
    and every reading in readings {
      every token in reading.path {
        if end_of(lattice, token) <= position {
          is_contested(readings, token)
            == any place in places { lies_in(lattice, token, place.from, place.to) }
        }
      }
    }
}

// No token reaches across a position that every reading passes.
proof fn stays_in_stretch(
  lattice: Lattice,
  readings: [Reading],
  from: Int,
  to: Int,
  rank: Int,
  at: Int,
) {
  require all_rise(lattice, readings), is_stretch(lattice, readings, from, to)
  require 0 <= rank < readings.size, 0 <= at < readings[rank].path.size

  spec token = readings[rank].path[at]
  claim lies_in(lattice, token, from, to) == (from < end_of(lattice, token) <= to)
}

// A token that every reading takes is a whole stretch, with no other way across it.
proof fn is_the_only_way(
  lattice: Lattice,
  readings: [Reading],
  from: Int,
  to: Int,
  token: Int,
  rank: Int,
) {
  require all_rise(lattice, readings),
    is_stretch(lattice, readings, from, to),
    0 <= rank < readings.size
  require lies_in(lattice, token, from, to), not is_contested(readings, token)
  claim tokens_between(lattice, readings[rank].path, from, to) == [token]

  path = readings[rank].path
  prove every reading in readings { passes(lattice, reading.path, start_of(lattice, token)) } by {
    if reading.path.find(token) is some(at) {
      prove position_before(lattice, reading.path, at) == start_of(lattice, token)
    }
  }

  prove is_shared(lattice, readings, end_of(lattice, token))
  if path.find(token) is some(at) { slice_is_between(lattice, path, from, to, at, at + 1) }
}

proof fn contested_if_choices(
  lattice: Lattice,
  readings: [Reading],
  from: Int,
  to: Int,
  choices: [Choice],
  rank: Int,
  at: Int,
) {
  require all_rise(lattice, readings), is_stretch(lattice, readings, from, to)
  require has_right_choices(lattice, readings, from, to, choices)
  require 0 <= rank < readings.size, 0 <= at < readings[rank].path.size

  spec token = readings[rank].path[at]
  claim lies_in(lattice, token, from, to) == (from < end_of(lattice, token) <= to)
  claim if lies_in(lattice, token, from, to) {
    is_contested(readings, token) == (choices.size >= 2)
  }

  stays_in_stretch(lattice, readings, from, to, rank, at)
  if not lies_in(lattice, token, from, to) { return }
  if choices.size >= 2 and not is_contested(readings, token) {
    is_the_only_way(lattice, readings, from, to, token, choices[0].readings[0])
    is_the_only_way(lattice, readings, from, to, token, choices[1].readings[0])
  }
}

proof fn one_more_place(
  lattice: Lattice,
  readings: [Reading],
  places: [Disagreement],
  place: Disagreement,
) {
  require all_rise(lattice, readings), are_right_up_to(lattice, readings, places, place.from)
  require is_stretch(lattice, readings, place.from, place.to), place.choices.size >= 2
  require has_right_choices(lattice, readings, place.from, place.to, place.choices)
  claim are_right_up_to(lattice, readings, places + [place], place.to)

  prove every rank, reading in readings {
    every at, token in reading.path {
      if end_of(lattice, token) <= place.to {
        is_contested(readings, token)
          == any each in places + [place] { lies_in(lattice, token, each.from, each.to) }
      }
    }
  } by {
    contested_if_choices(lattice, readings, place.from, place.to, place.choices, rank, at)
  }
}
