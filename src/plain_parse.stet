// The stages of `Grammar.parse`: a search for the best paths, and an audit of their readings.

part of uncertain

import ./audit
import ./input { Input }
import ./proofs/best { has_every_root, ranked_paths }
import ./proofs/clean {
  are_best, covers_plain_rivals, has_empty_mending, needs_no_repair, no_path_is_left,
  take_every_path, unbeaten_leave_nothing_out,
}
import ./search { Candidate, Found, find_best }

// A lattice that has been accepted, and how many of its readings are wanted.
type Request { lattice: read Lattice, columns: Columns, count: Int }
  claim runs_forward(@lattice) and @columns.is_for(@lattice) and @count >= 0

fn Request.new(lattice: Lattice, count: Int) -> Request fails LatticeError {
  proved require count >= 0

  Request { lattice, columns: columns_of(lattice), count }
}

fn Grammar.answer(self, request: Request) -> Parse fails CostOverflow {
  claim if succeeds { @is_right_answer(request.lattice, request.count, result) }
  claim if succeeds {
    leaves_out_no_cheaper(
      @start,
      @rules,
      request.lattice,
      plain_paths(result.readings),
      request.count,
    )
  }

  claim if fails {
    any cheapest: List<Reading> {
      are_cheapest(@start, @rules, request.lattice, cheapest, request.count)
        and any reading in cheapest { overflows(@rules, request.lattice.tokens, reading) }
    }
  }

  Request { lattice, count, .. } = request
  skip_prices = no_skips()
  found = @search(request, skip_prices)
  request.check_ranking(found.best)
  best = found.best.map(each => {
    readings.reading_of(
      @rules,
      lattice.tokens,
      readings.visits_of(found.derivations, each.derivation),
    )
  })

  var has_overflow = false
  for at, reading in best {
    invariant not has_overflow or any done in best { overflows(@rules, lattice.tokens, done) }
    invariant has_overflow or every done in best[..at] {
      has_exact_cost(@rules, lattice.tokens, done) and has_exact_nodes(@rules, lattice.tokens, done)
    }

    match audit.judge(@start, @rules, lattice, reading, found.best[at].cost) {
      :sound => {}
      :overflows => has_overflow = true
      :broken => panic("the parser made a reading that breaks its promises")
    }
  }

  if not audit.are_as_ranked(best, found.best) {
    panic("a reading isn't the one that the chart ranked")
  }

  proof leaves_nothing_out(
    @start,
    @rules,
    @rules,
    Prices {},
    lattice,
    @scene(request, skip_prices),
    count,
    found,
  )
  proof covers_plain_rivals(@start, @rules, lattice, ranked_paths(found.best), count)
  prove best.map(each => added_up(@rules, lattice.tokens, each)) == ranked_paths(found.best)
  prove are_cheapest(@start, @rules, lattice, best, count)
  if has_overflow { fail CostOverflow {} }
  prove plain_paths(best) == ranked_paths(found.best)
  places = disagreements.disagreements_of(lattice, best.map(each => each.path))
  Parse { readings: best, disagreements: places }
}

fn Grammar.search(
  self,
  request: Request,
  skip_prices: SkipPrices,
  may_thin: Bool = false,
) -> Found {
  claim has_every_root(result, @scene(request, skip_prices), request.count)

  Request { lattice, columns, count } = request
  input = Input { tables: @tables, context: @context, tokens: lattice.tokens, columns, skip_prices }
  find_best(input, count, may_thin)
}

fn Request.check_ranking(self, best: [Candidate]) {
  claim @is_ranked(best)

  if best.size > @count or not audit.is_ranked(@lattice.tokens, best) {
    panic("the parser's readings are too many, repeated or out of order")
  }
}
