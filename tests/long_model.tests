// Compares the parser with a second model, on lattices that have far too many paths to list. This
// one keeps the best few paths for every symbol and span, as the parser does. But it has no path
// ids, no context and no early exits, and it's checked against the model that lists every path.

import random
import uncertain { Grammar, Lattice, Prices, Repairer, Rule, Token }
import ./model {
  all_readings, expect_right_disagreements, has_negative_loop, lattice_of_size, random_rules,
}
import ./repair_model {
  Ways, expect_sound, gets_plain_answer, random_prices, skip_price, with_supplies,
}

// The best ways to match a run of symbols between two positions.
type Table { count: Int, ways: Map<(List<Text>, Int, Int), Ways> = Map() }

fn Table.at(self, run: [Text], from: Int, to: Int) -> Ways {
  if run.is_empty() and from == to { return [(0, [])] }
  @ways.get((run, from, to)) else []
}

// Returns whether any of the offers was kept.
fn Table.offer(edit self, run: [Text], from: Int, to: Int, offers: Ways) -> Bool {
  before = @at(run, from, to)
  var best = Ways()
  for (cost, path) in (before + offers).sorted() {
    if best.size < @count and not best.any(way => way.1 == path) { best.push((cost, path)) }
  }

  if best == before { return false }
  @ways[(run, from, to)] = best
  true
}

// Applies a rule to the span from the first of the cuts to the last.
fn Table.apply(edit self, rule: Rule, cuts: [Int]) -> Bool {
  (from, to) = (cuts[0], cuts[cuts.size - 1])
  for size in 2..=rule.body.size {
    var joined = Ways()
    for cut in cuts {
      for left in @at(rule.body[..size - 1], from, cut) {
        for right in @at(rule.body[size - 1..size], cut, to) {
          joined.push((left.0 + right.0, left.1 + right.1))
        }
      }
    }

    _ = @offer(rule.body[..size], from, to, joined)
  }

  ways = @at(rule.body, from, to).map(((cost, path)) => (cost + rule.cost, path))
  @offer([rule.head], from, to, ways)
}

fn guess_of(token: Token) -> (Int, Int, Text, Text) {
  (token.from, token.to, token.kind, token.text)
}

// Here a skipped token is one more symbol, which any other may take in on either side.
fn with_repairs(rules: [Rule], prices: Prices) -> List<Rule> {
  var all = with_supplies(rules, prices)
  if prices.skips.is_empty() and prices.other_skips is none { return all }
  for symbol in Set.of(rules.flat_map(rule => rule.body + [rule.head])) {
    all.extend([Rule(symbol, "{symbol} skipped"), Rule(symbol, "skipped {symbol}")])
  }

  all
}

pub fn best_readings(
  own_rules: [Rule],
  lattice: Lattice,
  count: Int,
  prices: Prices = Prices {},
) -> Ways {
  rules = with_repairs(own_rules, prices)
  var table = Table { count }, seen = Set<(Int, Int, Text, Text)>()
  for index in List
      .filled_by(lattice.tokens.size, at => at)
      .sorted_by(at => lattice.tokens[at].cost) {
    token = lattice.tokens[index]
    if seen.add(guess_of(token)) {
      _ = table.offer([token.kind], token.from, token.to, [(token.cost, [index])])
      price = skip_price(prices, token.kind) else continue
      _ = table.offer(["skipped"], token.from, token.to, [(token.cost + price, [index])])
    }
  }

  ends = lattice.tokens.map(token => token.to).filter(to => lattice.start < to < lattice.end)
  positions = Set.of(ends + [lattice.start, lattice.end]).keys().sorted()
  for size in 1..=positions.size {
    for first in 0..=positions.size - size {
      while rules.count(rule => table.apply(rule, positions[first..first + size])) > 0 {}
    }
  }

  table.at(["s"], lattice.start, lattice.end)
}

// Returns whether there were as many readings as were asked for.
fn compare(rules: [Rule], lattice: Lattice, count: Int) -> Bool {
  found = Grammar("s", rules).parse(lattice, count)
  expect found.readings.map(reading => (reading.cost, reading.path))
    == best_readings(rules, lattice, count)
  expect_right_disagreements(lattice, found)

  // If those are all there are, any larger count gives them too, however many paths lead nowhere.
  if found.readings.size < count {
    expect Grammar("s", rules).parse(lattice, Int.max_value()).readings.map(each => each.path)
      == found.readings.map(each => each.path)
  }

  found.readings.size == count
}

test "the two models agree on short lattices" (seed: Int) {
  var rng = random.new(seed)
  (rules, lattice) = (random_rules(edit rng), lattice_of_size(edit rng, each(0, 2, 4)))
  if has_negative_loop(rules) { return }
  expect best_readings(rules, lattice, 3) == all_readings(rules, lattice).first_items(3)
}

test "the readings are the best, for random grammars on 6 to 25 marks" {
  set_time_limit(120s)
  var full = 0
  for seed in 0..300 {
    var rng = random.new(seed)
    (rules, lattice) = (random_rules(edit rng), lattice_of_size(edit rng, 6 + seed % 20))
    if not has_negative_loop(rules) and compare(rules, lattice, 1 + rng.below(5)) { full += 1 }
  }

  expect full > 60
}

// Here the context prunes most of the chart, which it seldom does for a random grammar.
const calls: List<Rule> = [
  Rule("s", "s + term", 1),
  Rule("s", "sign term"),
  Rule("sign", ""),
  Rule("sign", "+", 2),
  Rule("term", "digit"),
  Rule("term", "( s )", -1),
  Rule("term", "name ( arguments )"),
  Rule("arguments", "", 1),
  Rule("arguments", "s more"),
  Rule("more", ", s more"),
  Rule("more", ""),
]

test "the readings are the best, for 41 marks of arithmetic whose kinds are in doubt" {
  set_time_limit(120s)
  var full = 0
  for seed in 0..20 {
    var rng = random.new(seed), tokens = List<Token>()
    for from in 0..41 {
      for kind in ["digit", "+", "(", ")", "name", ","] {
        if rng.below(8) == 0 { continue }
        to = from + [1, 1, 1, 1, 2][rng.below(5)]
        tokens.push(Token { from, to, kind, text: kind, cost: rng.below(4) })
      }
    }

    rng.shuffle(edit tokens)
    if compare(calls, Lattice { start: 0, end: 41, tokens }, 6) { full += 1 }
  }

  expect full > 12
}

// Returns whether any reading was repaired.
fn compare_repairs(rules: [Rule], prices: Prices, lattice: Lattice, count: Int) -> Bool {
  if has_negative_loop(with_supplies(rules, prices)) { return false }
  found = Repairer(Grammar("s", rules), prices).parse(lattice, count)
  plain = best_readings(rules, lattice, count)
  repaired = best_readings(rules, lattice, count, prices)
  expect found.readings.map(reading => (reading.cost, reading.path))
    == if gets_plain_answer(plain, repaired, count) { plain } else { repaired }
  expect_sound(rules, prices, lattice, found)
  found.readings.any(reading => not reading.repairs.is_empty())
}

test "the repaired readings are the best, for random grammars on 6 to 17 marks" {
  set_time_limit(120s)
  var repaired = 0
  for seed in 0..200 {
    var rng = random.new(seed)
    (rules, prices) = (random_rules(edit rng), random_prices(edit rng, ["s", "u", "a", "b", "c"]))
    lattice = lattice_of_size(edit rng, 6 + seed % 12)
    if compare_repairs(rules, prices, lattice, 1 + rng.below(5)) { repaired += 1 }
  }

  expect repaired > 50
}

test "the repaired readings are the best, for 20 marks of damaged arithmetic" {
  set_time_limit(120s)
  kinds: List<Text> = ["digit", "digit", "+", "(", ")", "name", ",", "smudge"]
  var repaired = 0
  for seed in 0..100 {
    var rng = random.new(seed), tokens = List<Token>()
    for from in 0..20 {
      for to in [from + 1, from + 1 + rng.below(2)] {
        kind = kinds[rng.below(kinds.size)]
        tokens.push(Token { from, to, kind, text: kind, cost: rng.below(4) })
      }
    }

    prices = random_prices(edit rng, kinds)
    if compare_repairs(calls, prices, Lattice { start: 0, end: 20, tokens }, 4) { repaired += 1 }
  }

  expect repaired > 15
}

// A repair lets an inner list start almost anywhere, so the chart thins its pairs. Costs are low,
// so that the rivals often tie.
test "the repaired readings are the best, for lists within lists" {
  set_time_limit(120s)
  var repaired = 0
  for seed in 0..150 {
    var rng = random.new(seed), tokens = List<Token>()
    outer = ["s item", "item s", "s c item", "item c s"][seed % 4]
    item = ["words b", "a words b", "words"][seed % 3]
    rules = [
      ("s", "item"),
      ("s", outer),
      ("item", item),
      ("words", "a"),
      ("words", "words a"),
      ("words", "c s b"),
    ].map(((head, body)) => Rule(head, body, rng.below(3)))
    for from in 0..18 {
      for text in 0..1 + rng.below(2) {
        (kind, to) =
          (["a", "a", "a", "a", "a", "a", "b", "c"][rng.below(8)], from + 1 + rng.below(1 + text))
        tokens.push(Token { from, to, kind, text: "{text}", cost: rng.below(3) })
      }
    }

    rng.shuffle(edit tokens)
    prices = random_prices(edit rng, ["a", "b", "b", "c"])
    if compare_repairs(rules, prices, Lattice { start: 0, end: 18, tokens }, 1 + rng.below(4)) {
      repaired += 1
    }
  }

  expect repaired > 50
}
