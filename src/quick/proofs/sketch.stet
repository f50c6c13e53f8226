// What it means for a sketch to have a grammar's rules and supplies.

part of sketch

// One leaf crosses a use of `symbol`. The cost has the leaf's share, its promotions and the use.
pub spec data Hop { symbol: Size, across: Move, cost: Int }

pub spec fn Sketch.number(self, name: Str) -> Size {
  match @order {
    :any_order => only_symbol
    :by_rules(symbols) => symbols.get(name) else 0
  }
}

pub spec fn Sketch.promotes(self, kind: Str, symbol: Size, cost: Int) -> Bool {
  @shares.by_symbol.has(kind) and @promotions.lead(@number(kind), symbol, cost - @shares.of(kind))
}

pub spec fn Sketch.may_hop(self, kind: Str, hop: Hop) -> Bool {
  @network.uses.has(hop.symbol, hop.across)
    and not hop.across.is_repair
    and @promotes(kind, hop.symbol, hop.cost - hop.across.cost)
}

pub spec fn Hop.is_made_by(self, move: Move, price: Int, is_repair: Bool) -> Bool {
  move.from == @across.from
    and move.to == @across.to
    and move.cost <= @cost + price
    and move.is_repair == is_repair
    and move.call is :neither
}

pub spec fn Sketch.are_crossings(self, crossings: [Move], kind: Str, price: Int) -> Bool {
  every hop: Hop {
    if @may_hop(kind, hop) {
      any move in crossings { hop.is_made_by(move, price, false) }
    }
  }
}

pub spec fn Sketch.has_supplies(self, supplies: [Price]) -> Bool {
  every price in supplies {
    every hop: Hop {
      if @may_hop(price.kind, hop) {
        any move: Move {
          @network.has_move(move) and hop.is_made_by(move, price.amount, true)
        }
      }
    }
  }
}

pub spec fn Sketch.numbers(self, body: [Text]) -> [Int] { body.map(name => Int(@number(name))) }

// A rule with one symbol promotes it. Unless that's all it can do, each copy of its head has it.
pub spec fn Sketch.has_rule(self, rule: Rule) -> Bool {
  opaque

  (head, body, cost) = (@number(rule.head), @numbers(rule.body), @shares.left_of(rule))
  (body.size != 1 or @promotions.lead(@number(rule.body[0]), @number(rule.head), cost))
    and ((body.size == 1 and not @network.heads.has(body[0]))
      or @network.has_rule(head, body, cost))
}

pub spec fn Sketch.has_rules(self, start: Str, rules: [Rule]) -> Bool {
  @shares.are_for(start, rules)
    and @network.has_start(@number(start))
    and every rule in rules { @has_rule(rule) }
}

pub spec fn Sketch.is_for(self, start: Str, rules: [Rule], supplies: [Price]) -> Bool {
  opaque

  @has_rules(start, rules) and @has_supplies(supplies)
}

pub proof fn promotes_further(sketch: Sketch, kind: Str, rule: Rule, cost: Int) {
  require sketch.has_rule(rule),
    rule.body.size == 1,
    sketch.promotes(kind, sketch.number(rule.body[0]), cost)
  claim sketch.promotes(kind, sketch.number(rule.head), cost + sketch.shares.left_of(rule))
}

// The costs allow for a leaf of this kind, which pays its share and this price.
spec fn Sketch.has_leaf(self, costs: SymbolCosts, kind: Str, price: Int) -> Bool {
  not @shares.by_symbol.has(kind) or costs_at_most(costs, @number(kind), @shares.of(kind) + price)
}

spec fn Sketch.has_uses(self, crossings: [Move], symbol: Int, extra: Int) -> Bool {
  every across: Move {
    if @network.uses.has(symbol, across) {
      any move in crossings {
        Move { from: across.from, to: across.to, cost: move.cost } == move
          and move.cost == across.cost + extra
      }
    }
  }
}
