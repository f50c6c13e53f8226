// A rough copy of a grammar and its supplies, which can be followed in one pass over a lattice. It
// allows every tree that the grammar does, and charges none of them more.

import ../prices { Price, PriceList }
import ../rules { Rule }
import ./moves { Move }
import ./network { Line, Network, keeps_lines, network_of, only_symbol, single_has_rule }
import ./promotions { Promotions, SymbolCosts, costs_at_most, lower_cost, promotes_by_line }
import ./shares { Shares, ways_to_share, ways_to_tilt }

part proofs/sketch

// Each phrase that's remembered can add to the spots at a column.
const most_returns = 64

// A sketch either lets the kinds come in any order, by treating all names as one symbol, or follows
// the rules, with a symbol for each name.
pub type Order = any_order | by_rules(Map<Text, Size>)

// Each leaf pays its kind's share, and the moves charge what the shares leave of the rules' costs.
pub type Sketch {
  pub readonly shares: Shares,
  pub readonly network: Network,
  // How many returns to remember, on each try.
  pub readonly depths: List<Size> = [0],
  pub readonly order: Order,
  promotions: Promotions = Promotions([]),
}

// The sketches to try in turn, until one is enough:
// - The kinds may come in any order, and each pays a share of the rules' costs. There are up to two
//   of these, and they add little to a plain parse.
// - The kinds follow the rules. On the first try, nesting is forgotten: a phrase that can nest may
//   go on as any use of its head does, so brackets needn't match. On the second, it's only
//   forgotten at a repair, or past `most_returns` levels, or where guesses nest in thousands of
//   ways. That's for a grammar where the same marks cost more in one nested phrase than in another,
//   such as a call and an array.
// - The same, with each of four charges for unmatched brackets, if a bracket has a price.
pub fn sketches_of(start: Str, rules: [Rule], list: PriceList) -> List<Sketch> {
  require rules.any(rule => rule.head == start)
  claim every sketch in result { sketch.is_for(start, rules, list.supplies) }

  ways = ways_to_share(start, rules, list.supplies)
  closer =
    ways.last_items(1).flat_map(shares => [shares] + ways_to_tilt(start, rules, list, shares))
  depths: List<Size> = if may_lengthen_phrases(rules, list) { [0, most_returns] } else { [0] }
  ways.map(shares => Sketch.in_any_order(shares, list.supplies))
    + closer.filter_map(shares => Sketch.in_order(start, rules, shares, list.supplies, depths))
}

// Without such repairs, a search is usually quicker than a sketch that remembers returns.
fn may_lengthen_phrases(rules: [Rule], list: PriceList) -> Bool {
  supplied = Set.of(list.supplies.map(price => price.kind))
  rules.any(
    rule => rule.body is [first, .., last]
      and (supplied.has(first) or list.skip_price(last) is not none)
  )
}

// This has just one symbol, so it's small however large the grammar is.
fn Sketch.in_any_order(take shares: Shares, supplies: [Price]) -> Sketch {
  claim every start: Text {
    every rules: List<Rule> {
      if (old shares).are_for(start, rules) { result.is_for(start, rules, supplies) }
    }
  }

  var sketch = Sketch { shares, network: Network.single(), order: :any_order }
  prove every rule: Rule {
    if sketch.shares.left_of(rule) >= 0 { sketch.has_rule(rule) }
  } by {
    single_has_rule(sketch.network, sketch.numbers(rule.body), sketch.shares.left_of(rule))
  }

  sketch.add_supplies(supplies)
  sketch
}

// Returns none if the grammar is too large.
fn Sketch.in_order(
  start: Str,
  rules: [Rule],
  take shares: Shares,
  supplies: [Price],
  depths: [Size],
) -> Sketch? {
  claim if (old shares).are_for(start, rules) and result is some(sketch) {
    sketch.is_for(start, rules, supplies)
  }

  var symbols = Map<Text, Size>()
  for name, _ in shares.by_symbol { symbols[name] = symbols.size }

  symbol_count = symbols.size
  var sketch = Sketch { shares, network: Network.single(), depths, order: :by_rules(symbols) }
  lines = rules.map(rule => sketch.line_of(rule))
  sketch.promotions = Promotions(lines)
  long = long_lines(lines, sketch.promotions)
  sketch.network = try network_of(sketch.symbol_of(start), long, symbol_count)
  prove every at, rule in rules { sketch.has_rule(rule) } by {
    line = lines[at]
    prove line.head == sketch.number(rule.head)
      and line.body == sketch.numbers(rule.body)
      and line.cost == sketch.shares.left_of(rule)
    if line.body.size == 1 {
      promotes_by_line(
        sketch.promotions,
        line,
        sketch.number(rule.body[0]),
        sketch.number(rule.head),
      )
    }

    unfold sketch.has_rule(rule)
  }

  sketch.add_supplies(supplies)
  sketch
}

// The name has to be one that the rules mention.
fn Sketch.symbol_of(self, name: Str) -> Size {
  claim result == @number(name)

  match @order {
    :any_order => only_symbol
    :by_rules(symbols) => symbols[name]
  }
}

fn Sketch.line_of(self, rule: Rule) -> Line {
  claim result.head == @number(rule.head)
    and result.body == @numbers(rule.body)
    and result.cost == @shares.left_of(rule)

  body = rule.body.map(name => Int(@symbol_of(name)))
  Line { head: @symbol_of(rule.head), body, cost: @shares.rest_of(rule) }
}

// Returns the rules that can match anything but one token, by their heads.
fn long_lines(lines: [Line], promotions: Promotions) -> Map<Int, List<Line>> {
  proved require every line in lines { promotions.has_line(line) }
  claim every line in lines {
    if line.body.size != 1 or result.has(line.body[0]) {
      result.get(line.head) is some(own) and own.has(line)
    }
  }

  heads =
    promotions.reach(lines.filter_map(line => if line.body.size == 1 { none } else { line.head }))
  lines.filter(line => line.body.size != 1 or heads.has(line.body[0])).group_by(line => line.head)
}

fn Sketch.add_supplies(edit self, supplies: [Price]) {
  claim every start: Text {
    every rules: List<Rule> {
      if (old self).has_rules(start, rules) { @is_for(start, rules, supplies) }
    }
  }

  crossings = @crossings_if_supplied(supplies)
  for at, move in crossings {
    invariant @network.has_more_moves(old @network)
    invariant every done in crossings[..at] { @network.has_move(Move { ..done, is_repair: true }) }

    @network.add_move(Move { ..move, is_repair: true })
  }

  proof keeps_lines(@network, old @network)
  prove @has_supplies(supplies)
  prove every rule: Rule {
    if (old self).has_rule(rule) { @has_rule(rule) }
  }
}

// Returns the moves that a token of this kind can make if it's kept.
pub fn Sketch.crossings_if_kept(self, kind: Str) -> List<Move> {
  claim @are_crossings(result, kind, 0)

  share = @shares.by_symbol.get(kind) else return []
  var costs = SymbolCosts()
  costs[@symbol_of(kind)] = share
  @crossings_of(costs)
}

// Returns the moves that any one of these supplies can make, at its price.
fn Sketch.crossings_if_supplied(self, supplies: [Price]) -> List<Move> {
  claim every price in supplies { @are_crossings(result, price.kind, price.amount) }

  var costs = SymbolCosts()
  for at, price in supplies {
    invariant every done in supplies[..at] { @has_leaf(costs, done.kind, done.amount) }

    share = @shares.by_symbol.get(price.kind) else continue
    _ = lower_cost(edit costs, @symbol_of(price.kind), share + price.amount)
  }

  @crossings_of(costs)
}

// Returns the moves that one leaf can make, if it's any of these symbols at that symbol's cost.
fn Sketch.crossings_of(self, take costs: SymbolCosts) -> List<Move> {
  claim every kind: Text {
    every price: Int {
      if @has_leaf(old costs, kind, price) { @are_crossings(result, kind, price) }
    }
  }

  @promotions.apply(edit costs)
  var crossings = List<Move>()
  for symbol, cost in costs {
    invariant every done, least in costs { _rest.has(done) or @has_uses(crossings, done, least) }

    crossings += @network.uses.under(symbol)
      .map(across => Move { from: across.from, to: across.to, cost: cost + across.cost })
  }

  prove every kind: Text {
    every price: Int {
      every hop: Hop {
        if @has_leaf(old costs, kind, price) and @may_hop(kind, hop) {
          costs_at_most(costs, hop.symbol, price + hop.cost - hop.across.cost)
        }
      }
    }
  }

  crossings
}
