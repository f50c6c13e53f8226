// A rough copy of a grammar and its supplies, which can be followed in one pass over a lattice. It
// allows every tree that the grammar does, and charges none of them more.

import ./moves {
  Floors, Move, Moves, Place, Spot, State, covers, follows_lead, has_floor, leads_in_one,
  leads_nowhere, lower, spread,
}
import ./network { Line, Network, keeps_lines, network_of, single_has_rule }
import ../prices { Price, PriceList }
import ../rules { Rule }
import ./shares { Shares, ways_to_share, ways_to_tilt }

part proofs/sketch

// Each phrase that's remembered can add to the spots at a column.
const most_returns = 64

// Each leaf pays its kind's share, and the moves charge what the shares leave of the rules' costs.
pub type Sketch {
  pub readonly shares: Shares,
  pub readonly network: Network,
  // How many returns to remember, on each try.
  pub readonly depths: List<Size> = [0],
  symbols: Map<Text, Size> = Map(),
  // For each rule with one symbol in its body, a move from that symbol to the head. So a phrase of
  // one token crosses the network in one move, and a lexicon adds no nodes to it.
  promotions: Moves = Moves(),
}

// The sketches to try, quickest first.
pub fn sketches_of(start: Str, rules: [Rule], list: PriceList) -> List<Sketch> {
  require rules.any(rule => rule.head == start)
  claim every sketch in result { sketch.is_for(start, rules, list.supplies) }

  ways = ways_to_share(start, rules, list.supplies)
  closer =
    ways.last_items(1).flat_map(shares => [shares] + ways_to_tilt(start, rules, list, shares))
  depths: List<Size> = if may_lengthen_phrases(rules, list) { [0, most_returns] } else { [0] }
  ways.map(shares => Sketch.in_any_order(shares, list.supplies))
    + closer.filter_map(shares => Sketch.in_order(start, rules, shares, list.supplies, depths))
}

// Without such repairs, a search is usually quicker than a sketch that remembers returns.
fn may_lengthen_phrases(rules: [Rule], list: PriceList) -> Bool {
  supplied = Set.of(list.supplies.map(price => price.kind))
  rules.any(
    rule => rule.body is [first, .., last]
      and (supplied.has(first) or list.skip_price(last) is not none)
  )
}

// This treats all symbols as one, so it's small however large the grammar is.
fn Sketch.in_any_order(take shares: Shares, supplies: [Price]) -> Sketch {
  claim every start: Text {
    every rules: List<Rule> {
      if (old shares).are_for(start, rules) { result.is_for(start, rules, supplies) }
    }
  }

  var sketch = Sketch { shares, network: Network.single() }
  prove every rule: Rule {
    if sketch.shares.left_of(rule) >= 0 { sketch.has_rule(rule) }
  } by {
    leads_nowhere(sketch.promotions, Place { node: 0 }, sketch.shares.left_of(rule))
    single_has_rule(sketch.network, sketch.numbers(rule.body), sketch.shares.left_of(rule))
  }

  sketch.add_supplies(supplies)
  sketch
}

// Returns none if the grammar is too large.
fn Sketch.in_order(
  start: Str,
  rules: [Rule],
  take shares: Shares,
  supplies: [Price],
  depths: [Size],
) -> Sketch? {
  claim if (old shares).are_for(start, rules) and result is some(sketch) {
    sketch.is_for(start, rules, supplies)
  }

  var sketch = Sketch { shares, network: Network.single(), depths }
  for name, _ in sketch.shares.by_symbol { sketch.symbols[name] = sketch.symbols.size }

  lines = rules.map(rule => sketch.line_of(rule))
  sketch.promotions = promotions_of(lines)
  long = long_lines(lines, sketch.promotions)
  sketch.network = try network_of(sketch.symbol_of(start), long, sketch.symbols.size)
  prove every at, rule in rules { sketch.has_rule(rule) } by {
    line = lines[at]
    prove line.head == sketch.number(rule.head)
      and line.body == sketch.numbers(rule.body)
      and line.cost == sketch.shares.left_of(rule)
    if line.body.size == 1 {
      leads_in_one(sketch.promotions, Place { node: line.body[0] }, line.head, line.cost)
    }

    unfold sketch.has_rule(rule)
  }

  sketch.add_supplies(supplies)
  sketch
}

fn Sketch.symbol_of(self, name: Str) -> Size { @symbols.get(name) else 0 }

fn Sketch.line_of(self, rule: Rule) -> Line {
  claim result.head == @number(rule.head)
    and result.body == @numbers(rule.body)
    and result.cost == @shares.left_of(rule)

  body = rule.body.map(name => Int(@symbol_of(name)))
  Line { head: @symbol_of(rule.head), body, cost: @shares.rest_of(rule) }
}

fn promotions_of(lines: [Line]) -> Moves {
  claim every line in lines { is_promoted(result, line) }

  var promotions = Moves()
  for line in lines {
    [from] = line.body else continue
    promotions.add(from, Move { from, to: line.head, cost: line.cost })
  }

  promotions
}

// Returns the rules that can match anything but one token, by their heads.
fn long_lines(lines: [Line], promotions: Moves) -> Map<Int, List<Line>> {
  proved require every line in lines { is_promoted(promotions, line) }
  claim every line in lines {
    if line.body.size != 1 or result.has(line.body[0]) {
      result.get(line.head) is some(own) and own.has(line)
    }
  }

  var heads = Floors()
  for at, line in lines {
    invariant every done in lines[..at] {
      done.body.size == 1 or heads.has(Spot { node: done.head })
    }

    if line.body.size != 1 { heads[Spot { node: line.head }] = 0 }
  }

  spread(edit heads, promotions)
  prove every line in lines {
    if line.body.size != 1 or heads.has(Spot { node: line.body[0] }) {
      heads.has(Spot { node: line.head })
    }
  } by {
    if line.body.size == 1 {
      from = Place { node: line.body[0] }
      leads_in_one(promotions, from, line.head, line.cost)
      follows_lead(
        heads,
        promotions,
        State { place: from },
        heads[Spot { node: line.body[0] }],
        Place { node: line.head },
        line.cost,
      )
    }
  }

  lines
    .filter(line => line.body.size != 1 or heads.has(Spot { node: line.body[0] }))
    .group_by(line => line.head)
}

fn Sketch.add_supplies(edit self, supplies: [Price]) {
  claim every start: Text {
    every rules: List<Rule> {
      if (old self).has_rules(start, rules) { @is_for(start, rules, supplies) }
    }
  }

  crossings = @crossings_of(supplies)
  for at, move in crossings {
    invariant @network.has_more_moves(old @network)
    invariant every done in crossings[..at] { @network.has_move(Move { ..done, is_repair: true }) }

    @network.add_move(Move { ..move, is_repair: true })
  }

  proof keeps_lines(@network, old @network)
  prove @has_supplies(supplies)
  prove every rule: Rule {
    if (old self).has_rule(rule) { @has_rule(rule) }
  }
}

// Returns the moves that one leaf can make, if it has one of these kinds at its price.
pub fn Sketch.crossings_of(self, leaves: [Price]) -> List<Move> {
  claim every leaf in leaves { @are_crossings(result, leaf.kind, leaf.amount) }

  var by_symbol = Floors()
  for at, leaf in leaves {
    invariant every done in leaves[..at] {
      not @shares.by_symbol.has(done.kind)
        or covers(by_symbol, Spot { node: @number(done.kind) }, @shares.of(done.kind) + done.amount)
    }

    share = @shares.by_symbol.get(leaf.kind) else continue
    _ = lower(edit by_symbol, Spot { node: @symbol_of(leaf.kind) }, share + leaf.amount)
  }

  spread(edit by_symbol, @promotions)
  var crossings = List<Move>()
  for symbol, floor in by_symbol {
    invariant every done, least in by_symbol {
      _rest.has(done) or @has_uses(crossings, done.node, least)
    }

    crossings += @network.uses.under(symbol.node)
      .map(across => Move { from: across.from, to: across.to, cost: floor + across.cost })
  }

  prove every leaf in leaves {
    every hop: Hop {
      if @may_hop(leaf.kind, hop) {
        has_floor(
          by_symbol,
          State { place: Place { node: hop.symbol } },
          leaf.amount + hop.cost - hop.across.cost,
        )
      }
    }
  } by {
    (own, share) = (State { place: Place { node: @number(leaf.kind) } }, @shares.of(leaf.kind))
    follows_lead(
      by_symbol,
      @promotions,
      own,
      share + leaf.amount,
      Place { node: hop.symbol },
      hop.cost - hop.across.cost - share,
    )
  }

  crossings
}
