// What it means for promotions to have been applied, and to lead from one symbol to another.

part of promotions

pub spec fn Promotions.has(self, symbol: Int, promotion: Promotion) -> Bool {
  opaque

  @by_symbol.get(symbol) is some(own) and own.has(promotion)
}

pub spec fn Promotions.has_line(self, line: Line) -> Bool {
  line.body.size != 1 or @has(line.body[0], Promotion { head: line.head, cost: line.cost })
}

spec fn Promotions.extends(self, earlier: Promotions) -> Bool {
  every symbol: Int {
    every promotion: Promotion {
      if earlier.has(symbol, promotion) { @has(symbol, promotion) }
    }
  }
}

// The set has each head that the symbol is promoted to.
pub spec fn Promotions.has_heads(self, symbols: Set<Int>, symbol: Int) -> Bool {
  every promotion: Promotion {
    if @has(symbol, promotion) { symbols.has(promotion.head) }
  }
}

pub spec fn costs_at_most(costs: SymbolCosts, symbol: Int, cost: Int) -> Bool {
  costs.get(symbol) is some(lowest) and lowest <= cost
}

pub spec fn are_no_dearer(costs: SymbolCosts, others: SymbolCosts) -> Bool {
  every symbol, cost in others { costs_at_most(costs, symbol, cost) }
}

pub spec fn Promotions.are_applied(self, costs: SymbolCosts) -> Bool {
  every symbol: Int { @are_applied_to(costs, symbol) }
}

// No promotion of this symbol would lower a cost.
spec fn Promotions.are_applied_to(self, costs: SymbolCosts, symbol: Int) -> Bool {
  cost = costs.get(symbol) else return true
  every promotion: Promotion {
    if @has(symbol, promotion) { costs_at_most(costs, promotion.head, cost + promotion.cost) }
  }
}

// Some promotions lead from one symbol to the other at this cost or less, which shows wherever
// they've been applied.
pub spec fn Promotions.lead(self, from: Size, to: Size, cost: Int) -> Bool {
  opaque

  every costs: SymbolCosts {
    if @are_applied(costs) and costs.get(from) is some(before) {
      costs_at_most(costs, to, before + cost)
    }
  }
}

pub proof fn promotes_by_line(promotions: Promotions, line: Line, from: Size, to: Size) {
  require promotions.has_line(line), line.body.size == 1, line.body[0] == from, line.head == to
  claim promotions.lead(from, to, line.cost)
}
