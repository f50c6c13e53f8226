// The quick answer is a plain answer that's shown to need no search for repairs. That's so if no
// path's floor is under the cost that it has to beat, which is its plain cost if it's one of the
// readings, and otherwise the last reading's.
//
// A path's floor is the least that it could cost with one repair or more, in a sketch of the
// grammar. floors.stet finds the floors in one pass over the lattice and one along each reading.
// sketch.stet makes the sketches, each from shares of the rules' costs, promotions and a network of
// moves.

part of uncertain

import ./floors { rules_out_repairs }
import ./proofs/estimates { Estimate }

// Says whether the floors show that no repair beats a plain answer, which spares the search.
fn Repairer.is_sure_of(
  self,
  request: Request,
  skip_prices: SkipPrices,
  answer: RepairedParse,
) -> Bool {
  proved require skip_prices.are_for(request.lattice.tokens, @prices)
  proved require @grammar.is_plain_answer(request.lattice, answer)
  claim if result {
    are_best(@grammar.start, @grammar.rules, @prices, request.lattice, answer.readings)
  }

  if answer.readings.is_empty() { return true }
  Request { lattice, columns, .. } = request
  for each in @sketches {
    if not rules_out_repairs(each, lattice, columns, skip_prices, answer.readings) { continue }

    spec estimate = Estimate { sketch: each, lattice, skip_prices }
    proof floors_leave_nothing_out(
      @grammar.start, @grammar.rules, @prices, @list, estimate, columns, answer.readings,
    )
    return true
  }

  false
}
