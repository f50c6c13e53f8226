// Why a plain answer keeps the promises about repairs, once a search has shown that no repair is
// cheaper. src/quick/proofs/answer.stet shows the same from floors, with no search.

import ../census { Census }
import ../prices { Prices }
import ../promises {
  CostedPath, added_up, fits_grammar, has_exact_cost, has_exact_nodes, is_one_tree,
  is_returned_or_outranked, is_unbroken, leaves_out_no_cheaper, runs_forward, same_guesses,
}
import ../readings { Reading }
import ../repair_promises {
  is_allowed, is_unrepaired, leaves_out_no_cheaper_mending, mending_added_up, repaired_paths, shows,
}
import ../repairs { Mending, RepairedReading }
import ../rules { Rule }
import ../search { Candidate }
import ../tokens { Columns, Lattice }
import ./best { ranked_path, ranked_paths }
import ./mendings { no_repairs_give_the_path }
import ./routes { has_route, path_of, route_is_walk, route_of }

spec fn empty_mending(lattice: Lattice, plain: Reading) -> Mending {
  Mending { path: plain.path, repairs: [], mended: plain, tokens: proof_only(lattice.tokens) }
}

pub proof fn has_empty_mending(
  start: Str,
  rules: [Rule],
  lattice: Lattice,
  reading: RepairedReading,
  plain: Reading,
) {
  require is_unrepaired(reading, plain), is_unbroken(lattice, plain.path), is_one_tree(plain.tree)
  require fits_grammar(start, rules, lattice.tokens, plain)
  require has_exact_cost(rules, lattice.tokens, plain),
    has_exact_nodes(rules, lattice.tokens, plain)
  claim needs_no_repair(start, rules, lattice, reading)

  mending = empty_mending(lattice, plain)
  no_repairs_give_the_path(lattice, plain.path)
  prove is_allowed(start, rules, Prices {}, lattice, mending)
  prove shows(rules, lattice, reading, mending)
}

pub spec fn needs_no_repair(
  start: Str,
  rules: [Rule],
  lattice: Lattice,
  reading: RepairedReading,
) -> Bool {
  any mending: Mending {
    mending.repairs.size == 0
      and is_allowed(start, rules, Prices {}, lattice, mending)
      and is_one_tree(mending.mended.tree)
      and shows(rules, lattice, reading, mending)
  }
}

// A plain rival is a mending with no repairs.
pub proof fn covers_plain_rivals(
  start: Str,
  rules: [Rule],
  lattice: Lattice,
  answer: [CostedPath],
  count: Int,
) {
  require leaves_out_no_cheaper_mending(start, rules, Prices {}, lattice, answer, count)
  claim leaves_out_no_cheaper(start, rules, lattice, answer, count)

  prove every rival: Reading {
    if is_unbroken(lattice, rival.path) and fits_grammar(start, rules, lattice.tokens, rival) {
      is_returned_or_outranked(
        lattice.tokens,
        answer,
        count,
        added_up(rules, lattice.tokens, rival),
      )
    }
  } by {
    mending = empty_mending(lattice, rival)
    no_repairs_give_the_path(lattice, rival.path)
    prove is_allowed(start, rules, Prices {}, lattice, mending)
  }
}

// No rival is left out, if just this many readings were asked for.
pub spec fn are_best(
  start: Str,
  rules: [Rule],
  prices: Prices,
  lattice: Lattice,
  readings: [RepairedReading],
) -> Bool {
  leaves_out_no_cheaper_mending(
    start,
    rules,
    prices,
    lattice,
    repaired_paths(readings),
    readings.size,
  )
}

pub spec fn answers(
  rules: [Rule],
  lattice: Lattice,
  readings: [RepairedReading],
  rival: Mending,
) -> Bool {
  costed = mending_added_up(rules, lattice, rival)
  is_returned_or_outranked(lattice.tokens, repaired_paths(readings), readings.size, costed)
}

pub spec fn take_every_path(lattice: Lattice, readings: [RepairedReading]) -> Bool {
  every rival: Mending {
    if is_unbroken(lattice, rival.path) {
      any reading in readings { same_guesses(lattice.tokens, reading.path, rival.path) }
    }
  }
}

// A path that none of the readings took would be one more than there are.
pub proof fn no_path_is_left(
  lattice: Lattice,
  columns: Columns,
  census: Census,
  readings: [RepairedReading],
) {
  require runs_forward(lattice),
    columns.is_for(lattice),
    census.is_whole(columns),
    census.paths.size <= readings.size
  require every at, reading in readings {
    is_unbroken(lattice, reading.path) and every earlier in 0..at {
      not same_guesses(lattice.tokens, readings[earlier].path, reading.path)
    }
  }

  claim take_every_path(lattice, readings)

  prove every rival: Mending {
    if is_unbroken(lattice, rival.path) {
      any reading in readings { same_guesses(lattice.tokens, reading.path, rival.path) }
    }
  } by {
    paths = readings.map(reading => reading.path) + [rival.path]
    cheapest = paths.map(path => path_of(columns, route_of(columns, lattice.tokens, path)))
    prove every at, path in paths {
      census.paths.has(cheapest[at]) and same_guesses(lattice.tokens, cheapest[at], path)
    } by {
      has_route(lattice, columns, path)
      route_is_walk(columns, route_of(columns, lattice.tokens, path))
    }

    if cheapest.all_distinct(path => path) { pigeonhole(cheapest, path => path, census.paths) }
  }
}

pub proof fn unbeaten_leave_nothing_out(
  start: Str,
  rules: [Rule],
  prices: Prices,
  lattice: Lattice,
  readings: [RepairedReading],
  best: [Candidate],
) {
  require are_all_answered(lattice, readings, best)
  require leaves_out_no_cheaper_mending(
    start,
    rules,
    prices,
    lattice,
    ranked_paths(best),
    readings.size,
  )
  claim are_best(start, rules, prices, lattice, readings)

  prove every rival: Mending {
    if is_allowed(start, rules, prices, lattice, rival) { answers(rules, lattice, readings, rival) }
  } by {
    answers_path(lattice, readings, best, mending_added_up(rules, lattice, rival))
  }
}

// The candidates have different paths, and the readings leave out none that's cheaper.
spec fn are_all_answered(lattice: Lattice, readings: [RepairedReading], best: [Candidate]) -> Bool {
  every at, each in best {
    is_returned_or_outranked(
      lattice.tokens,
      repaired_paths(readings),
      readings.size,
      ranked_path(each),
    )
      and every earlier in 0..at {
        not same_guesses(lattice.tokens, best[earlier].path, each.path)
      }
  }
}

// If the candidates are all cheaper than the last reading, too few readings are left to match them.
proof fn answers_path(
  lattice: Lattice,
  readings: [RepairedReading],
  best: [Candidate],
  rival: CostedPath,
) {
  spec count = readings.size

  require are_all_answered(lattice, readings, best)
  require is_returned_or_outranked(lattice.tokens, ranked_paths(best), count, rival)

  claim is_returned_or_outranked(lattice.tokens, repaired_paths(readings), count, rival)

  if every reading in readings { reading.cost <= rival.cost } { return }
  if best.size == count and every each in best { each.cost <= rival.cost } {
    ranks = best.map(each => rank_of(lattice, readings, each))
    pigeonhole_in_range(ranks, rank => rank, 0, count)
  }
}

spec fn rank_of(lattice: Lattice, readings: [RepairedReading], found: Candidate) -> Int {
  readings.find_where(
    reading => same_guesses(lattice.tokens, reading.path, found.path) and reading.cost <= found.cost
  ) else -1
}
