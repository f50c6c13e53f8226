// Finds the cheapest grammatical readings through a lattice of alternative tokens, such as the
// competing guesses of a handwriting, scanning or speech recognizer.

pub module

import ./src/audit
import ./src/census { Census, has_more_paths }
import ./src/context { Context }
import ./src/disagreements
import ./src/input { Input }
import ./src/prices { PriceList }
import ./src/promises {
  are_cheapest, are_right_disagreements, fits_grammar, has_bonus, has_empty_body, has_exact_cost,
  has_exact_nodes, is_one_tree, is_returned_or_outranked, is_unbroken, overflows, runs_forward,
  same_guesses,
}
import ./src/proofs/best { has_every_root, has_guesses, leaves_nothing_out }
import ./src/proofs/clean {
  are_best, floors_leave_nothing_out, has_empty_mending, leaves_no_unrepaired_out, needs_no_repair,
  no_path_is_left, take_every_path, unbeaten_leave_nothing_out,
}
import ./src/proofs/pieces { Scene }
import ./src/proofs/rivals { has_supplies, leaves_no_repair_out }
import ./src/quick/floors { rules_out_repairs }
import ./src/quick/proofs/estimates { Estimate }
import ./src/quick/sketch { Sketch, sketches_of }
import ./src/readings
import ./src/repair_promises {
  are_cheapest_mendings, is_allowed, is_matched_or_outranked, is_negative, is_unrepaired,
  leaves_out_no_cheaper, mending_overflows, shows, total_cost,
}
import ./src/repairs { Mender, Mending, repaired_reading_of, unrepaired }
import ./src/rules
import ./src/search { Found, find_best }
import ./src/skip_prices { SkipPrices, no_skips }
import ./src/tables { Tables, tables_of }
import ./src/tokens

pub type Token = tokens.Token
pub type Lattice = tokens.Lattice
pub type LatticeError = tokens.LatticeError

pub type Rule = rules.Rule
pub type GrammarError = rules.GrammarError

pub type Reading = readings.Reading
pub type Node = readings.Node
pub type Source = readings.Source
pub type Disagreement = disagreements.Disagreement
pub type Choice = disagreements.Choice
pub type CostOverflow = readings.CostOverflow

pub type Price = prices.Price
pub type Prices = prices.Prices
pub type NegativePrice = prices.NegativePrice

pub type RepairedReading = repairs.RepairedReading
pub type RepairedNode = repairs.RepairedNode
pub type RepairedSource = repairs.RepairedSource
pub type Repair = repairs.Repair
pub type Fix = repairs.Fix

// A set of rules that's ready to parse with. Make it once, and use it for any number of lattices.
pub type Grammar {
  pub readonly start: Text,
  pub readonly rules: List<Rule>,
  tables: Tables,
  context: Context,
}
  claim @tables.is_for(@start, @rules) and @context.is_for(@tables)

// Every reading will have `start` at the root of its tree.
pub fn Grammar.new(start: Str, take all_rules: List<Rule>) -> Grammar fails GrammarError {
  claim if succeeds { result.start == start and result.rules == old all_rules }
  claim (fails :no_start_rule(_)) == not (old all_rules).any(rule => rule.head == start)
  claim if not has_empty_body(old all_rules) { never fails :empty_cost_overflow(_) }
  claim if not has_bonus(old all_rules) { never fails :negative_loop(_) }

  indexed = tables_of(start, all_rules)
  Grammar { start, rules: all_rules, context: Context(indexed), tables: indexed }
}

// The readings are best first, and the disagreements among them are in order of position.
pub data Parse { readings: List<Reading>, disagreements: List<Disagreement> }

// Returns the `count` cheapest readings, or all of them if there are fewer. Each has a different
// path, with the cheapest tree that the path has. Of two that cost the same, the first is the one
// whose token comes earlier in the lattice's list, at the point where their paths part.
pub fn Grammar.parse(self, lattice: Lattice, count: Int) -> Parse
    fails LatticeError | CostOverflow {
  require count >= 0
  claim (fails :ends_before_start) == (lattice.end < lattice.start)
  claim (fails LatticeError) == not runs_forward(lattice)
  claim if fails :not_forward(at) {
    lattice.tokens.get(at) is some(token) and token.to <= token.from
  }

  // A dear path or tree that wouldn't be returned never makes the call fail.
  claim if fails CostOverflow(_) {
    any cheapest: List<Reading> {
      are_cheapest(@start, @rules, lattice, cheapest, count)
        and any reading in cheapest { overflows(@rules, lattice.tokens, reading) }
    }
  }

  claim if succeeds {
    every reading in result.readings {
      is_unbroken(lattice, reading.path)
        and fits_grammar(@start, @rules, lattice.tokens, reading)
        and is_one_tree(reading.tree)
        and has_exact_cost(@rules, lattice.tokens, reading)
        and has_exact_nodes(@rules, lattice.tokens, reading)
    }
  }

  // No cheaper reading is left out. A rival is any path and tree that fit the lattice and grammar.
  claim if succeeds {
    every rival: Reading {
      if is_unbroken(lattice, rival.path) and fits_grammar(@start, @rules, lattice.tokens, rival) {
        is_returned_or_outranked(@rules, lattice.tokens, result.readings, count, rival)
      }
    }
  }

  // The same, in the terms that `Repairer.parse` uses for a rival.
  claim if succeeds {
    leaves_out_no_cheaper(@start, @rules, Prices {}, lattice, result.readings, count)
  }

  claim if succeeds { result.readings.size <= count }
  claim if succeeds {
    every at, later in result.readings {
      every earlier in result.readings[..at] {
        earlier.cost <= later.cost and not same_guesses(lattice.tokens, earlier.path, later.path)
      }
    }
  }

  claim if succeeds {
    are_right_disagreements(lattice, result.readings.map(each => each.path), result.disagreements)
  }

  columns = tokens.columns_of(lattice)
  found = @search(lattice, columns, no_skips(), count)
  best = found.best.map(each => {
    readings.reading_of(
      @rules,
      lattice.tokens,
      readings.visits_of(found.derivations, each.derivation),
    )
  })

  var has_overflow = false
  for at, reading in best {
    invariant not has_overflow or any done in best { overflows(@rules, lattice.tokens, done) }
    invariant has_overflow or every done in best[..at] {
      has_exact_cost(@rules, lattice.tokens, done) and has_exact_nodes(@rules, lattice.tokens, done)
    }

    match audit.judge(@start, @rules, lattice, reading, found.best[at].cost) {
      :sound => {}
      :overflows => has_overflow = true
      :broken => panic("the parser made a reading that breaks its promises")
    }
  }

  if best.size > count or not audit.is_ranked(lattice.tokens, found.best) {
    panic("the parser's readings are too many, repeated or out of order")
  }

  if not audit.are_as_ranked(best, found.best) {
    panic("a reading isn't the one that the chart ranked")
  }

  prove every rival: Reading {
    if is_unbroken(lattice, rival.path) and fits_grammar(@start, @rules, lattice.tokens, rival) {
      is_returned_or_outranked(@rules, lattice.tokens, best, count, rival)
    }
  } by {
    leaves_nothing_out(@start, @rules, @tables, lattice, columns, count, found, best, rival)
  }

  prove are_cheapest(@start, @rules, lattice, best, count)
  if has_overflow { fail CostOverflow {} }
  proof leaves_no_unrepaired_out(@start, @rules, @tables, lattice, columns, count, found, best)
  places = disagreements.disagreements_of(lattice, best.map(each => each.path))
  Parse { readings: best, disagreements: places }
}

fn Grammar.search(
  self,
  lattice: Lattice,
  columns: tokens.Columns,
  skip_prices: SkipPrices,
  count: Int,
  may_thin: Bool = false,
) -> Found {
  claim has_every_root(
    result,
    Scene { tables: @tables, tokens: lattice.tokens, columns, skip_prices },
    count,
  )

  input = Input { tables: @tables, context: @context, tokens: lattice.tokens, columns, skip_prices }
  find_best(input, count, may_thin)
}

// A grammar that may repair its input, at a price. Make it once, and use it for any number of
// lattices.
pub type Repairer {
  pub readonly grammar: Grammar,
  pub readonly prices: Prices,
  list: PriceList,
  // This has the grammar's rules, and then an empty one for each supply.
  with_supplies: Grammar,
  sketches: List<Sketch>,
}
  claim @list.is_for(@prices)
  claim every each in @sketches { each.is_for(@grammar.start, @grammar.rules, @list.supplies) }
  claim @with_supplies.start == @grammar.start
    and has_supplies(@with_supplies.rules, @grammar.rules, @prices)

// A supply counts as an empty rule at its price, so this fails wherever such a grammar would.
pub fn Repairer.new(take grammar: Grammar, take all_prices: Prices) -> Repairer
    fails NegativePrice | GrammarError {
  claim if succeeds {
    result.grammar.start == old grammar.start
      and result.grammar.rules == old grammar.rules
      and result.prices == old all_prices
  }

  claim if fails NegativePrice(refusal) { is_negative(old all_prices, refusal.kind) }
  claim every kind: Text? {
    if is_negative(old all_prices, kind) { fails NegativePrice(_) }
  }

  list = PriceList(all_prices)
  with_supplies = Grammar(grammar.start, grammar.rules + list.supply_rules())
  sketches = sketches_of(grammar.start, grammar.rules, list)
  Repairer { grammar, prices: all_prices, list, with_supplies, sketches }
}

pub data RepairedParse { readings: List<RepairedReading>, disagreements: List<Disagreement> }

spec fn RepairedParse.is_same_as(self, plain: Parse) -> Bool {
  @disagreements == plain.disagreements
    and @readings.size == plain.readings.size
    and every at, reading in @readings { is_unrepaired(reading, plain.readings[at]) }
}

// The answer would be right if no repair had a price.
spec fn Grammar.is_plain_answer(self, lattice: Lattice, answer: RepairedParse) -> Bool {
  best = answer.readings
  (every reading in best { needs_no_repair(@start, @rules, lattice, reading) })
    and are_best(@start, @rules, Prices {}, lattice, best)
    and (every at, later in best {
      every earlier in best[..at] {
        earlier.cost <= later.cost and not same_guesses(lattice.tokens, earlier.path, later.path)
      }
    })
    and are_right_disagreements(lattice, best.map(each => each.path), answer.disagreements)
}

// Gives the plain answer with no repairs, if repairs could add no readings to it. That's so if it
// has `count` already, which makes the lattice clean, or if it takes every path.
fn Grammar.parse_if_full(
  self,
  lattice: Lattice,
  columns: tokens.Columns,
  count: Int,
) -> RepairedParse? fails LatticeError {
  proved require runs_forward(lattice) and columns.is_for(lattice)
  claim succeeds
    and if result is some(answer) {
      answer.readings.size <= count
        and @is_plain_answer(lattice, answer)
        and (answer.readings.size == count or take_every_path(lattice, answer.readings))
    }

  claim if succeeds
      and (@parse(lattice, count) catch _ { none }) is some(parsed)
      and parsed.readings.size == count {
    result is some(answer) and answer.is_same_as(parsed)
  }

  plain = @parse(lattice, count) catch CostOverflow(_) { return none }
  if plain.readings.size < count and has_more_paths(columns, plain.readings.size) { return none }

  // Each plain tree is freed once it's converted, so the answer is never in memory twice.
  var best = List<RepairedReading>()
  spec all = plain.readings
  for at, reading in take plain.readings {
    invariant best.size == at and every done, each in best { is_unrepaired(each, all[done]) }

    best.push(unrepaired(reading))
  }

  prove every at, reading in best { needs_no_repair(@start, @rules, lattice, reading) } by {
    has_empty_mending(@start, @rules, lattice, reading, all[at])
  }

  prove every census: Census {
    if census.is_whole(columns) and census.paths.size <= best.size {
      take_every_path(lattice, best)
    }
  } by {
    no_path_is_left(lattice, columns, census, best)
  }

  prove best.map(each => each.path) == all.map(each => each.path)
  RepairedParse { readings: best, disagreements: plain.disagreements }
}

// Does what `Grammar.parse` does, with each path repaired in its cheapest way. A path that costs
// the same unrepaired comes unrepaired. If a plain parse returns `count` readings or takes every
// path, and that leaves out no cheaper repaired one, then its answer is this one's.
pub fn Repairer.parse(self, lattice: Lattice, count: Int) -> RepairedParse
    fails LatticeError | CostOverflow {
  spec start = @grammar.start
  spec own_rules = @grammar.rules
  require count >= 0
  claim (fails :ends_before_start) == (lattice.end < lattice.start)
  claim (fails LatticeError) == not runs_forward(lattice)
  claim if fails :not_forward(at) {
    lattice.tokens.get(at) is some(token) and token.to <= token.from
  }

  claim if fails CostOverflow(_) {
    any cheapest: List<Mending> {
      are_cheapest_mendings(start, own_rules, @prices, lattice, cheapest, count)
        and any mending in cheapest { mending_overflows(own_rules, lattice, mending) }
    }
  }

  // The listed repairs are the whole story, and the costs are exact.
  claim if succeeds {
    every reading in result.readings {
      any mending: Mending {
        is_allowed(start, own_rules, @prices, lattice, mending)
          and is_one_tree(mending.mended.tree)
          and shows(own_rules, lattice, reading, mending)
      }
    }
  }

  // No cheaper reading is left out. A rival is any path, with any priced repairs or with none.
  claim if succeeds {
    every rival: Mending {
      if is_allowed(start, own_rules, @prices, lattice, rival) {
        is_matched_or_outranked(
          lattice,
          result.readings,
          count,
          rival.path,
          total_cost(own_rules, lattice, rival),
        )
      }
    }
  }

  claim if succeeds { result.readings.size <= count }
  claim if succeeds {
    every at, later in result.readings {
      every earlier in result.readings[..at] {
        earlier.cost <= later.cost and not same_guesses(lattice.tokens, earlier.path, later.path)
      }
    }
  }

  claim if succeeds {
    are_right_disagreements(lattice, result.readings.map(each => each.path), result.disagreements)
  }

  // A clean lattice gets the plain answer in full, unless that would leave out a cheaper reading.
  claim if (@grammar.parse(lattice, count) catch _ { none }) is some(parsed) {
    if parsed.readings.size == count
        and leaves_out_no_cheaper(start, own_rules, @prices, lattice, parsed.readings, count) {
      succeeds and result.is_same_as(parsed)
    }
  }

  columns = tokens.columns_of(lattice)
  full = @grammar.parse_if_full(lattice, columns, count)
  skip_prices = SkipPrices(@list, lattice.tokens)
  if full is some(answer) and @is_sure_of(lattice, columns, skip_prices, answer) { return answer }

  may_thin = @prices != Prices {}
  found = @with_supplies.search(lattice, columns, skip_prices, count, may_thin)
  if found.best.size > count or not audit.is_ranked(lattice.tokens, found.best) {
    panic("the parser's readings are too many, repeated or out of order")
  }

  spec scene = Scene { tables: @with_supplies.tables, tokens: lattice.tokens, columns, skip_prices }
  prove every rival: Mending {
    if is_allowed(start, own_rules, @prices, lattice, rival) {
      has_guesses(
        lattice.tokens,
        found.best,
        count,
        rival.path,
        total_cost(own_rules, lattice, rival),
      )
    }
  } by {
    leaves_no_repair_out(
      start, own_rules, @with_supplies.rules, @prices, lattice, scene, count, found, rival,
    )
  }

  if full is some(answer)
      and answer.readings.size == count
      and audit.are_unbeaten(lattice, answer.readings, found.best) {
    proof unbeaten_leave_nothing_out(
      start, own_rules, @prices, lattice, answer.readings, found.best,
    )
    return answer
  }

  mender = Mender(@grammar.rules, @list, lattice)
  var mendings = found.best.map(each => mender.mending_of(found.derivations, each))
  if mendings.any(each => not each.repairs.is_empty()) {
    // A path can only rank higher among the unrepaired ones, so any that ties is among their best.
    plain = @grammar.search(lattice, columns, no_skips(), count)
    mender.prefer_unrepaired(edit mendings, found.best, plain)
  }

  var best = List<RepairedReading>(), has_overflow = false
  for at, mending in mendings {
    invariant every done in 0..at {
      is_allowed(start, own_rules, @prices, lattice, mendings[done])
        and is_one_tree(mendings[done].mended.tree)
        and total_cost(own_rules, lattice, mendings[done]) == found.best[done].cost
    }

    invariant not has_overflow
      or any done in mendings { mending_overflows(own_rules, lattice, done) }
    invariant has_overflow
      or (best.size == at
        and every done, reading in best { shows(own_rules, lattice, reading, mendings[done]) })

    total = found.best[at].cost
    match audit.judge_mending(@grammar.start, mender, mending, total) {
      :sound => best.push(repaired_reading_of(lattice, mending, Int(total)))
      :overflows => has_overflow = true
      :broken => panic("the parser made a reading that breaks its promises")
    }
  }

  // A clean lattice only gets here if one of these mendings beats its plain answer.
  prove if full is some(answer) and answer.readings.size == count {
    any rival in mendings {
      not is_matched_or_outranked(
        lattice,
        answer.readings,
        count,
        rival.path,
        total_cost(own_rules, lattice, rival),
      )
    }
  }

  prove every parsed: Parse {
    if full is some(answer) and answer.is_same_as(parsed) and parsed.readings.size == count {
      not leaves_out_no_cheaper(start, own_rules, @prices, lattice, parsed.readings, count)
    }
  }

  prove are_cheapest_mendings(start, own_rules, @prices, lattice, mendings, count)
  if has_overflow { fail CostOverflow {} }
  prove every at, each in found.best { best[at].path == each.path and best[at].cost == each.cost }
  places = disagreements.disagreements_of(lattice, best.map(each => each.path))
  RepairedParse { readings: best, disagreements: places }
}

// Says whether the floors show that no repair beats a plain answer, which spares the search.
fn Repairer.is_sure_of(
  self,
  lattice: Lattice,
  columns: tokens.Columns,
  skip_prices: SkipPrices,
  answer: RepairedParse,
) -> Bool {
  proved require runs_forward(lattice) and columns.is_for(lattice)
  proved require skip_prices.are_for(lattice.tokens, @prices)
  proved require @grammar.is_plain_answer(lattice, answer)
  claim if result {
    are_best(@grammar.start, @grammar.rules, @prices, lattice, answer.readings)
  }

  if answer.readings.is_empty() { return true }
  for each in @sketches {
    if not rules_out_repairs(each, lattice, columns, skip_prices, answer.readings) { continue }

    spec estimate = Estimate { sketch: each, lattice, skip_prices }
    proof floors_leave_nothing_out(
      @grammar.start, @grammar.rules, @prices, @list, estimate, columns, answer.readings,
    )
    return true
  }

  false
}
