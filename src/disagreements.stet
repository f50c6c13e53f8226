// Finds the places where readings take different tokens.

import ./promises {
  are_right_disagreements, end_of, has_right_choices, is_shared, is_stretch, is_unbroken, passes,
  runs_forward, start_of, tokens_between, is_contested, lies_in,
}
import ./proofs/routes { rises, unbroken_path_rises }
import ./tokens { Lattice }

part proofs/disagreements

// Every reading passes through `from` and `to`, and no position between them is on all the paths.
// There are at least two choices, in the order of the best reading that takes each.
pub data Disagreement { from: Int, to: Int, choices: List<Choice> }

// One way across a disagreement. `path` has the indexes of its tokens in the lattice, and
// `readings` has the indexes of the readings that take it.
pub data Choice { path: List<Int>, readings: List<Int> }

// `paths` has each reading's path, best first.
pub fn disagreements_of(lattice: Lattice, paths: [List<Int>]) -> List<Disagreement> {
  proved require runs_forward(lattice)
  proved require every path in paths { is_unbroken(lattice, path) }
  claim are_right_disagreements(lattice, paths, result)

  prove all_rise(lattice, paths) by { unbroken_paths_rise(lattice, paths) }
  var disagreements = List<Disagreement>(), from = lattice.start
  best = paths.first() else return []
  for at, token in best {
    invariant from <= position_before(lattice, best, at)
    invariant every position in from + 1..=position_before(lattice, best, at) {
      not is_shared(lattice, paths, position)
    }

    invariant are_right_up_to(lattice, paths, disagreements, from)

    to = lattice.tokens[token].to
    proof nothing_shared_inside(lattice, paths, 0, at)
    if not is_on_all(lattice, paths, to) { continue }

    choices = choices_between(lattice, paths, from, to)
    if choices.size > 1 {
      place = Disagreement { from, to, choices }
      proof one_more_place(lattice, paths, disagreements, place)
      disagreements.push(place)
    }

    from = to
  }

  prove is_shared(lattice, paths, lattice.end)
  disagreements
}

// Says whether every reading has a token that ends at a position.
fn is_on_all(lattice: Lattice, paths: [List<Int>], position: Int) -> Bool {
  proved require all_rise(lattice, paths) and position > lattice.start
  claim result == is_shared(lattice, paths, position)

  paths.all(path => {
    before = count_up_to(lattice, path, position)
    before > 0 and lattice.tokens[path[before - 1]].to == position
  })
}

fn choices_between(lattice: Lattice, paths: [List<Int>], from: Int, to: Int) -> List<Choice> {
  proved require all_rise(lattice, paths) and from <= to
  claim has_right_choices(lattice, paths, from, to, result)

  var takers = Map<List<Int>, List<Int>>()
  for rank, path in paths {
    invariant every way, ranks in takers {
      ranks.size > 0
        and ranks == range_list(0, rank)
          .filter(each => tokens_between(lattice, paths[each], from, to) == way)
    }

    invariant every done in 0..rank { takers.has(tokens_between(lattice, paths[done], from, to)) }

    takers.get_or_insert(stretch(lattice, path, from, to), []).push(rank)
  }

  takers.map((path, ranks) => Choice { path, readings: ranks })
}

// Returns the part of a path that runs between two of its positions.
fn stretch(lattice: Lattice, path: [Int], from: Int, to: Int) -> [Int] {
  from path
  proved require rises(lattice, path) and from <= to
  claim result == tokens_between(lattice, path, from, to)

  first = count_up_to(lattice, path, from)
  end = count_up_to(lattice, path, to)
  proof slice_is_between(lattice, path, from, to, first, end)
  path[first..end]
}

// Returns how many of a path's tokens end at a position or before it.
fn count_up_to(lattice: Lattice, path: [Int], position: Int) -> Size {
  proved require rises(lattice, path)
  claim result <= path.size
  claim every at, token in path { (at < result) == (end_of(lattice, token) <= position) }

  path.partition_point(token => lattice.tokens[token].to <= position)
}
