// The stages of `Repairer.parse`. It starts with a plain parse. Unless that answer is sure to
// stand, it searches for the best paths with repairs, works out those repairs, and audits the
// readings.

part of uncertain

import ./census { Census, has_more_paths }
import ./quick/proofs/answer { floors_leave_nothing_out }

// A plain answer is `clean` if it has as many readings as were asked for. It may have fewer, and
// yet take `every_path`. Repairs can add no reading to either, though they may give cheaper ones.
// Any other is `lacking`, as is a plain parse that overflows.
type PlainOutcome = clean(RepairedParse) | every_path(RepairedParse) | lacking

fn Grammar.plain_outcome(self, request: Request) -> PlainOutcome {
  spec lattice = request.lattice
  claim if result is :clean(answer) {
    @is_plain_answer(lattice, answer) and answer.readings.size == request.count
  }

  claim if result is :every_path(answer) {
    @is_plain_answer(lattice, answer)
      and answer.readings.size < request.count
      and take_every_path(lattice, answer.readings)
  }

  claim if (@answer(request) catch _ { none }) is some(parsed)
      and parsed.readings.size == request.count {
    result is :clean(answer) and answer.is_same_as(parsed)
  }

  plain = @answer(request) catch CostOverflow(_) { return :lacking }
  if plain.readings.size == request.count { return :clean(@without_repairs(request, plain)) }
  if has_more_paths(request.columns, plain.readings.size) { return :lacking }

  whole = @without_repairs(request, plain)
  prove every census: Census {
    if census.is_whole(request.columns) and census.paths.size <= whole.readings.size {
      take_every_path(lattice, whole.readings)
    }
  } by {
    no_path_is_left(lattice, request.columns, census, whole.readings)
  }

  :every_path(whole)
}

fn Grammar.without_repairs(self, request: Request, take plain: Parse) -> RepairedParse {
  spec lattice = request.lattice
  proved require @is_right_answer(lattice, request.count, plain)
  claim result.is_same_as(old plain) and @is_plain_answer(lattice, result)

  // Each plain tree is freed once it's converted, so the answer is never in memory twice.
  var best = List<RepairedReading>()
  spec all = plain.readings
  for at, reading in take plain.readings {
    invariant best.size == at and every done, each in best { is_unrepaired(each, all[done]) }

    best.push(unrepaired(reading))
  }

  prove every at, reading in best { needs_no_repair(@start, @rules, lattice, reading) } by {
    has_empty_mending(@start, @rules, lattice, reading, all[at])
  }

  prove repaired_paths(best) == plain_paths(all)
  RepairedParse { readings: best, disagreements: plain.disagreements }
}

// A clean lattice keeps its plain answer, unless a search finds a repair that beats it.
fn Repairer.answer_clean(
  self,
  request: Request,
  skip_prices: SkipPrices,
  take plain: RepairedParse,
) -> RepairedParse fails CostOverflow {
  spec lattice = request.lattice
  proved require skip_prices.are_for(lattice.tokens, @prices)
  proved require @grammar.is_plain_answer(lattice, plain) and plain.readings.size == request.count
  claim if succeeds {
    @is_right_answer(lattice, request.count, result)
  } else {
    @has_to_overflow(lattice, request.count)
  }

  claim if are_best(@grammar.start, @grammar.rules, @prices, lattice, old plain.readings) {
    succeeds and result == old plain
  }

  if @is_sure_of(request, skip_prices, plain) { return plain }

  found = @search(request, skip_prices)
  if not audit.are_unbeaten(request.lattice, plain.readings, found.best) {
    return @mend(request, found)
  }

  proof unbeaten_leave_nothing_out(
    @grammar.start, @grammar.rules, @prices, lattice, plain.readings, found.best,
  )
  plain
}

// Finds the best paths, given that each is repaired in its cheapest way.
fn Repairer.search(self, request: Request, skip_prices: SkipPrices) -> Found {
  spec lattice = request.lattice
  proved require skip_prices.are_for(lattice.tokens, @prices)
  claim @are_best_paths(request, result.best)

  // Thinning keeps a search for repairs fast, but it may pick another of a path's equally cheap
  // trees. A plain parse doesn't thin, and an empty price list has to give the same trees.
  may_thin = @prices != Prices {}
  found = @with_supplies.search(request, skip_prices, may_thin)
  request.check_ranking(found.best)

  spec scene = @with_supplies.scene(request, skip_prices)
  proof leaves_nothing_out(
    @grammar.start, @grammar.rules, @with_supplies.rules, @prices, lattice, scene, request.count,
    found,
  )
  found
}

// Makes the answer from the paths that a search found.
fn Repairer.mend(self, request: Request, found: Found) -> RepairedParse fails CostOverflow {
  spec lattice = request.lattice
  proved require @are_best_paths(request, found.best)
  claim if succeeds {
    @is_right_answer(lattice, request.count, result)
  } else {
    @has_to_overflow(lattice, request.count)
  }

  claim every each in found.best { @can_mend(lattice, each) }

  mender = Mender(@grammar.rules, @list, request.lattice)
  mendings = @mendings_of(request, mender, found)
  audited = @audit(mender, mendings, found.best)
  prove mendings.map(each => mending_added_up(@grammar.rules, lattice, each))
    == ranked_paths(found.best)

  // So an overflow is in a reading that would have been returned.
  prove are_cheapest_mendings(
    @grammar.start, @grammar.rules, @prices, lattice, mendings, request.count,
  )
  best = audited else fail CostOverflow {}
  prove every at, each in found.best { best[at].path == each.path and best[at].cost == each.cost }
  places = disagreements.disagreements_of(request.lattice, best.map(each => each.path))
  RepairedParse { readings: best, disagreements: places }
}

// Works out each path's repairs, and gives it none if it costs the same without them.
fn Repairer.mendings_of(self, request: Request, mender: Mender, found: Found) -> List<Mending> {
  claim mender.have_mended(found.best, result)

  var mendings = found.best.map(each => mender.mending_of(found.derivations, each))
  if mendings.any(each => not each.repairs.is_empty()) {
    // A path can only rank higher among the unrepaired ones, so any that ties is among their best.
    mender.prefer_unrepaired(edit mendings, found.best, @grammar.search(request, no_skips()))
  }

  mendings
}

// Checks each mending, and returns their readings, or none if a cost overflows.
fn Repairer.audit(
  self,
  mender: Mender,
  mendings: [Mending],
  ranked: [Candidate],
) -> List<RepairedReading>? {
  spec own_rules = @grammar.rules
  spec lattice = mender.lattice
  proved require identical(mender.rules, own_rules[..]) and mender.list.is_for(@prices)
  proved require mender.have_mended(ranked, mendings)
  claim every at, each in ranked { @is_mending_of(lattice, mendings[at], each) }
  claim if result is some(all) {
    all.size == mendings.size
      and every at, reading in all { shows(own_rules, lattice, reading, mendings[at]) }
  } else {
    any mending in mendings { mending_overflows(own_rules, lattice, mending) }
  }

  var best = List<RepairedReading>(), has_overflow = false
  for at, mending in mendings {
    invariant every done in 0..at { @is_mending_of(lattice, mendings[done], ranked[done]) }
    invariant has_overflow
      or (best.size == at
        and every done, reading in best { shows(own_rules, lattice, reading, mendings[done]) })

    total = ranked[at].cost
    match audit.judge_mending(@grammar.start, mender, mending, total) {
      :sound => best.push(repaired_reading_of(mender.lattice, mending, Int(total)))
      :overflows => has_overflow = true
      :broken => panic("the parser made a reading that breaks its promises")
    }
  }

  if has_overflow { none } else { best }
}
