// Finds the places where readings take different tokens.

import ./readings { Reading }
import ./tokens { Lattice }

// Every reading passes through `from` and `to`, and no position between them is on all the paths.
// There are at least two choices, in the order of the best reading that takes each.
pub data Disagreement { from: Int, to: Int, choices: List<Choice> }

// One way across a disagreement. `path` has the indexes of its tokens in the lattice, and
// `readings` has the indexes of the readings that take it.
pub data Choice { path: List<Int>, readings: List<Int> }

pub fn disagreements_of(lattice: Lattice, readings: [Reading]) -> List<Disagreement> {
  var disagreements = List<Disagreement>(), from = lattice.start
  for to in shared_positions(lattice, readings) {
    var takers = Map<List<Int>, List<Int>>()
    for rank, reading in readings {
      takers.get_or_insert(stretch(lattice, reading.path, from, to), []).push(rank)
    }

    if takers.size > 1 {
      choices = takers.map((path, ranks) => Choice { path, readings: ranks })
      disagreements.push(Disagreement { from, to, choices })
    }

    from = to
  }

  disagreements
}

// Returns the positions where every reading has a token end. They're in order, since they're all
// added by the first reading.
fn shared_positions(lattice: Lattice, readings: [Reading]) -> List<Int> {
  var visits = Map<Int, Int>()
  for reading in readings {
    for token in reading.path { visits.increment(lattice.tokens[token].to) }
  }

  visits.filter((_, count) => count == readings.size).keys()
}

// Returns the part of a path that runs between two of its positions.
fn stretch(lattice: Lattice, path: [Int], from: Int, to: Int) -> [Int] {
  from path

  first = path.partition_point(token => lattice.tokens[token].to <= from)
  path[first..path.partition_point(token => lattice.tokens[token].to <= to)]
}
