// The quick answer: a plain answer that's shown to need no search for repairs.

part of uncertain

import ./floors { rules_out_repairs }
import ./proofs/estimates { Estimate }

// Says whether the floors show that no repair beats a plain answer, which spares the search.
fn Repairer.is_sure_of(
  self,
  request: Request,
  skip_prices: SkipPrices,
  answer: RepairedParse,
) -> Bool {
  proved require skip_prices.are_for(request.lattice.tokens, @prices)
  proved require @grammar.is_plain_answer(request.lattice, answer)
  claim if result {
    are_best(@grammar.start, @grammar.rules, @prices, request.lattice, answer.readings)
  }

  if answer.readings.is_empty() { return true }
  Request { lattice, columns, .. } = request
  for each in @sketches {
    if not rules_out_repairs(each, lattice, columns, skip_prices, answer.readings) { continue }

    spec estimate = Estimate { sketch: each, lattice, skip_prices }
    proof floors_leave_nothing_out(
      @grammar.start, @grammar.rules, @prices, @list, estimate, columns, answer.readings,
    )
    return true
  }

  false
}
