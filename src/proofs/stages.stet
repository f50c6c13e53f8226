// What the stages of a parse tell each other, from which the claims in uncertain.stet follow.

part of uncertain

import ./pieces { Scene }

spec fn Request.is_ranked(self, best: [Candidate]) -> Bool {
  best.size <= @count and every at, later in best {
    every earlier in best[..at] {
      earlier.cost <= later.cost and not same_guesses(@lattice.tokens, earlier.path, later.path)
    }
  }
}

spec fn Grammar.scene(self, request: Request, skip_prices: SkipPrices) -> Scene {
  Scene { tables: @tables, tokens: request.lattice.tokens, columns: request.columns, skip_prices }
}

spec fn Grammar.is_right_answer(self, lattice: Lattice, count: Int, answer: Parse) -> Bool {
  best = answer.readings
  (every reading in best {
    is_unbroken(lattice, reading.path)
      and fits_grammar(@start, @rules, lattice.tokens, reading)
      and is_one_tree(reading.tree)
      and has_exact_cost(@rules, lattice.tokens, reading)
      and has_exact_nodes(@rules, lattice.tokens, reading)
  })
    and leaves_out_no_cheaper_mending(@start, @rules, Prices {}, lattice, plain_paths(best), count)
    and best.size <= count
    and (every at, later in best {
      every earlier in best[..at] {
        earlier.cost <= later.cost and not same_guesses(lattice.tokens, earlier.path, later.path)
      }
    })
    and are_right_disagreements(lattice, best.map(each => each.path), answer.disagreements)
}

// The answer would be right if no repair had a price.
spec fn Grammar.is_plain_answer(self, lattice: Lattice, answer: RepairedParse) -> Bool {
  best = answer.readings
  (every reading in best { needs_no_repair(@start, @rules, lattice, reading) })
    and are_best(@start, @rules, Prices {}, lattice, best)
    and (every at, later in best {
      every earlier in best[..at] {
        earlier.cost <= later.cost and not same_guesses(lattice.tokens, earlier.path, later.path)
      }
    })
    and are_right_disagreements(lattice, best.map(each => each.path), answer.disagreements)
}

// The candidates are in order, and leave out no cheaper path, however it's repaired.
spec fn Repairer.are_best_paths(self, request: Request, best: [Candidate]) -> Bool {
  Request { lattice, count, .. } = request
  request.is_ranked(best)
    and leaves_out_no_cheaper_mending(
      @grammar.start,
      @grammar.rules,
      @prices,
      lattice,
      ranked_paths(best),
      count,
    )
}

spec fn Repairer.is_mending_of(self, lattice: Lattice, mending: Mending, found: Candidate) -> Bool {
  is_allowed(@grammar.start, @grammar.rules, @prices, lattice, mending)
    and is_one_tree(mending.mended.tree)
    and mending.path == found.path
    and total_cost(@grammar.rules, lattice, mending) == found.cost
}

spec fn Repairer.can_mend(self, lattice: Lattice, found: Candidate) -> Bool {
  any mending: Mending { @is_mending_of(lattice, mending, found) }
}

spec fn Repairer.has_to_overflow(self, lattice: Lattice, count: Int) -> Bool {
  any cheapest: List<Mending> {
    are_cheapest_mendings(@grammar.start, @grammar.rules, @prices, lattice, cheapest, count)
      and any mending in cheapest { mending_overflows(@grammar.rules, lattice, mending) }
  }
}

spec fn Repairer.is_right_answer(
  self,
  lattice: Lattice,
  count: Int,
  answer: RepairedParse,
) -> Bool {
  best = answer.readings
  (every reading in best {
    any mending: Mending {
      is_allowed(@grammar.start, @grammar.rules, @prices, lattice, mending)
        and is_one_tree(mending.mended.tree)
        and shows(@grammar.rules, lattice, reading, mending)
    }
  })
    and leaves_out_no_cheaper_mending(
      @grammar.start,
      @grammar.rules,
      @prices,
      lattice,
      repaired_paths(best),
      count,
    )
    and best.size <= count
    and (every at, later in best {
      every earlier in best[..at] {
        earlier.cost <= later.cost and not same_guesses(lattice.tokens, earlier.path, later.path)
      }
    })
    and are_right_disagreements(lattice, best.map(each => each.path), answer.disagreements)
}
