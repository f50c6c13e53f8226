// Finds the cheapest grammatical readings through a lattice of alternative tokens, such as the
// competing guesses of a handwriting, scanning or speech recognizer.
//
// This file has the public calls and their claims, in terms that src/promises.stet and
// src/repair_promises.stet define. Its parts have the stages of each parse.

pub module

import ./src/context { Context }
import ./src/disagreements
import ./src/prices { PriceList }
import ./src/promises {
  added_up, are_cheapest, are_right_disagreements, fits_grammar, has_bonus, has_empty_body,
  has_exact_cost, has_exact_nodes, is_one_tree, is_unbroken, leaves_out_no_cheaper, overflows,
  plain_paths, runs_forward, same_guesses,
}
import ./src/proofs/rivals { has_supplies, leaves_nothing_out }
import ./src/quick/sketch { Sketch, sketches_of }
import ./src/readings
import ./src/repair_promises {
  are_cheapest_mendings, is_allowed, is_negative, is_unrepaired, leaves_out_no_cheaper_mending,
  mending_added_up, mending_overflows, repaired_paths, shows, total_cost,
}
import ./src/repairs { Mender, Mending, repaired_reading_of, unrepaired }
import ./src/rules
import ./src/skip_prices { SkipPrices, no_skips }
import ./src/tables { Tables, tables_of }
import ./src/tokens { Columns, columns_of }

part src/plain_parse, src/repaired_parse, src/quick/answer, src/proofs/stages

pub type Token = tokens.Token
pub type Lattice = tokens.Lattice
pub type LatticeError = tokens.LatticeError

pub type Rule = rules.Rule
pub type GrammarError = rules.GrammarError

pub type Reading = readings.Reading
pub type Node = readings.Node
pub type Source = readings.Source
pub type Disagreement = disagreements.Disagreement
pub type Choice = disagreements.Choice
pub type CostOverflow = readings.CostOverflow

pub type Price = prices.Price
pub type Prices = prices.Prices
pub type NegativePrice = prices.NegativePrice

pub type RepairedReading = repairs.RepairedReading
pub type RepairedNode = repairs.RepairedNode
pub type RepairedSource = repairs.RepairedSource
pub type Repair = repairs.Repair
pub type Fix = repairs.Fix

// A set of rules that's ready to parse with. Make it once, and use it for any number of lattices.
pub type Grammar {
  pub readonly start: Text,
  pub readonly rules: List<Rule>,
  tables: Tables,
  context: Context,
}
  claim @tables.is_for(@start, @rules) and @context.is_for(@tables)

// Every reading will have `start` at the root of its tree.
pub fn Grammar.new(start: Str, take all_rules: List<Rule>) -> Grammar fails GrammarError {
  claim if succeeds { result.start == start and result.rules == old all_rules }
  claim (fails :no_start_rule(_)) == not (old all_rules).any(rule => rule.head == start)
  claim if not has_empty_body(old all_rules) { never fails :empty_cost_overflow(_) }
  claim if not has_bonus(old all_rules) { never fails :negative_loop(_) }

  indexed = tables_of(start, all_rules)
  Grammar { start, rules: all_rules, context: Context(indexed), tables: indexed }
}

// The readings are best first, and the disagreements among them are in order of position.
pub data Parse { readings: List<Reading>, disagreements: List<Disagreement> }

// Returns the `count` cheapest readings, or all of them if there are fewer. Each has a different
// path, with the cheapest tree that the path has. Of two that cost the same, the first is the one
// whose token comes earlier in the lattice's list, at the point where their paths part.
pub fn Grammar.parse(self, lattice: Lattice, count: Int) -> Parse
    fails LatticeError | CostOverflow {
  require count >= 0
  claim (fails :ends_before_start) == (lattice.end < lattice.start)
  claim (fails LatticeError) == not runs_forward(lattice)
  claim if fails :not_forward(at) {
    lattice.tokens.get(at) is some(token) and token.to <= token.from
  }

  // A dear path or tree that wouldn't be returned never makes the call fail.
  claim if fails CostOverflow(_) {
    any cheapest: List<Reading> {
      are_cheapest(@start, @rules, lattice, cheapest, count)
        and any reading in cheapest { overflows(@rules, lattice.tokens, reading) }
    }
  }

  claim if succeeds {
    every reading in result.readings {
      is_unbroken(lattice, reading.path)
        and fits_grammar(@start, @rules, lattice.tokens, reading)
        and is_one_tree(reading.tree)
        and has_exact_cost(@rules, lattice.tokens, reading)
        and has_exact_nodes(@rules, lattice.tokens, reading)
    }
  }

  claim if succeeds {
    leaves_out_no_cheaper(@start, @rules, lattice, plain_paths(result.readings), count)
  }

  claim if succeeds { result.readings.size <= count }
  claim if succeeds {
    every at, later in result.readings {
      every earlier in result.readings[..at] {
        earlier.cost <= later.cost and not same_guesses(lattice.tokens, earlier.path, later.path)
      }
    }
  }

  claim if succeeds {
    are_right_disagreements(lattice, result.readings.map(each => each.path), result.disagreements)
  }

  @answer(Request(lattice, count))
}

// A grammar that may repair its input, at a price. Make it once, and use it for any number of
// lattices.
pub type Repairer {
  pub readonly grammar: Grammar,
  pub readonly prices: Prices,
  list: PriceList,
  // This has the grammar's rules, and then an empty one for each supply.
  with_supplies: Grammar,
  sketches: List<Sketch>,
}
  claim @list.is_for(@prices)
  claim every each in @sketches { each.is_for(@grammar.start, @grammar.rules, @list.supplies) }
  claim @with_supplies.start == @grammar.start
    and has_supplies(@with_supplies.rules, @grammar.rules, @prices)

// A supply counts as an empty rule at its price, so this fails wherever such a grammar would.
pub fn Repairer.new(take grammar: Grammar, take all_prices: Prices) -> Repairer
    fails NegativePrice | GrammarError {
  claim if succeeds {
    result.grammar.start == old grammar.start
      and result.grammar.rules == old grammar.rules
      and result.prices == old all_prices
  }

  claim if fails NegativePrice(refusal) { is_negative(old all_prices, refusal.kind) }
  claim every kind: Text? {
    if is_negative(old all_prices, kind) { fails NegativePrice(_) }
  }

  list = PriceList(all_prices)
  with_supplies = Grammar(grammar.start, grammar.rules + list.supply_rules())
  sketches = sketches_of(grammar.start, grammar.rules, list)
  Repairer { grammar, prices: all_prices, list, with_supplies, sketches }
}

pub data RepairedParse { readings: List<RepairedReading>, disagreements: List<Disagreement> }

spec fn RepairedParse.is_same_as(self, plain: Parse) -> Bool {
  @disagreements == plain.disagreements
    and @readings.size == plain.readings.size
    and every at, reading in @readings { is_unrepaired(reading, plain.readings[at]) }
}

// Does what `Grammar.parse` does, with each path repaired in its cheapest way. A path that costs
// the same unrepaired comes unrepaired. If a plain parse returns `count` readings or takes every
// path, and that leaves out no cheaper repaired one, then its answer is this one's.
pub fn Repairer.parse(self, lattice: Lattice, count: Int) -> RepairedParse
    fails LatticeError | CostOverflow {
  spec start = @grammar.start
  spec own_rules = @grammar.rules
  require count >= 0
  claim (fails :ends_before_start) == (lattice.end < lattice.start)
  claim (fails LatticeError) == not runs_forward(lattice)
  claim if fails :not_forward(at) {
    lattice.tokens.get(at) is some(token) and token.to <= token.from
  }

  claim if fails CostOverflow(_) {
    any cheapest: List<Mending> {
      are_cheapest_mendings(start, own_rules, @prices, lattice, cheapest, count)
        and any mending in cheapest { mending_overflows(own_rules, lattice, mending) }
    }
  }

  // The listed repairs are the whole story, and the costs are exact.
  claim if succeeds {
    every reading in result.readings {
      any mending: Mending {
        is_allowed(start, own_rules, @prices, lattice, mending)
          and is_one_tree(mending.mended.tree)
          and shows(own_rules, lattice, reading, mending)
      }
    }
  }

  claim if succeeds {
    leaves_out_no_cheaper_mending(
      start,
      own_rules,
      @prices,
      lattice,
      repaired_paths(result.readings),
      count,
    )
  }

  claim if succeeds { result.readings.size <= count }
  claim if succeeds {
    every at, later in result.readings {
      every earlier in result.readings[..at] {
        earlier.cost <= later.cost and not same_guesses(lattice.tokens, earlier.path, later.path)
      }
    }
  }

  claim if succeeds {
    are_right_disagreements(lattice, result.readings.map(each => each.path), result.disagreements)
  }

  // A clean lattice gets the plain answer in full, unless that would leave out a cheaper reading.
  claim if (@grammar.parse(lattice, count) catch _ { none }) is some(parsed) {
    if parsed.readings.size == count
        and leaves_out_no_cheaper_mending(
          start,
          own_rules,
          @prices,
          lattice,
          plain_paths(parsed.readings),
          count,
        ) {
      succeeds and result.is_same_as(parsed)
    }
  }

  request = Request(lattice, count)
  skip_prices = SkipPrices(@list, lattice.tokens)
  match @grammar.plain_outcome(request) {
    :clean(plain) => @answer_clean(request, skip_prices, plain)
    :every_path(plain) if @is_sure_of(request, skip_prices, plain) => plain
    :every_path(_) | :lacking => @mend(request, @search(request, skip_prices))
  }
}
