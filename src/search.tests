import random
import ../tests/model { has_negative_loop, lattice_of_size, random_rules }
import ./context { Context }
import ./rules { Rule }
import ./skip_prices { no_skips }
import ./tables { tables_of }
import ./tokens { Lattice, Token, columns_of }

fn mark(from: Int, to: Int, kind: Str, cost: Int) -> Token {
  Token { from, to, kind, text: kind, cost }
}

fn search(rules: [Rule], lattice: Lattice, count: Int) -> Found {
  (tables, columns) = (tables_of("s", rules), columns_of(lattice))
  (context, skip_prices) = (Context(tables), no_skips())
  find_best(Input { tables, context, tokens: lattice.tokens, columns, skip_prices }, count)
}

fn best_costs(rules: [Rule], end: Int, tokens: [Token], count: Int) -> List<Int> {
  search(rules, Lattice { start: 0, end, tokens }, count).best.map(found => Int(found.cost))
}

test "a cheaper path that doesn't fit the grammar is passed over" {
  tokens = [mark(0, 1, "a", 1), mark(0, 1, "b", 20), mark(1, 2, "a", 300), mark(0, 2, "c", 0)]
  expect best_costs([Rule("s", "b a", 4000)], 2, tokens, 9) == [4320]
}

test "a path with many trees is found once" {
  tokens = List.filled_by(6, at => mark(at, at + 1, "a", 1)) + [mark(2, 4, "a", 50)]
  expect best_costs([Rule("s", "s s"), Rule("s", "a")], 6, tokens, 9) == [6, 54]
}

test "rules that form a loop give the cheapest way around it" {
  rules = [Rule("s", "t"), Rule("t", "s"), Rule("s", "a", 9), Rule("t", "u", 1), Rule("u", "a", 2)]
  expect best_costs(rules, 1, [mark(0, 1, "a", 0)], 9) == [3]
}

test "only as many matches are found as were asked for" {
  var tokens = List<Token>()
  for at in 0..3 {
    tokens.extend([mark(at, at + 1, "a", 0), mark(at, at + 1, "b", 1 << at)])
  }

  rules = [Rule("s", "x x x"), Rule("x", "a"), Rule("x", "b")]
  count = each(0..10)
  expect best_costs(rules, 3, tokens, count) == List.filled_by(min(count, 8), cost => cost)
}

// Counts the matches that the chart makes for a row of tokens that one list covers.
fn work_for_list(rules: [Rule], size: Int) -> Int {
  tokens = List.filled_by(size, at => mark(at, at + 1, "a", 1))
  found = search(rules, Lattice { start: 0, end: size, tokens }, 3)
  expect found.best.map(best => Int(best.cost)) == [size]
  found.derivations.all.size
}

test "a list that grows on the right takes work in step with its length" {
  expect work_for_list([Rule("s", "s a"), Rule("s", "a")], 300) <= 2 * 300
}

test "a list that grows on the left takes work in step with its length" {
  expect work_for_list([Rule("s", "a s"), Rule("s", "a")], 300) <= 2 * 300
  expect work_for_list([Rule("s", "a s"), Rule("s", "")], 300) <= 2 * 300 + 1
}

test "any count above the number of readings takes about the same work" {
  set_time_limit(120s)

  // This list matches every path, and no reading can use it.
  junk = [Rule("s", "junk missing"), Rule("junk", "")]
    + ["a", "b", "c", "x"].map(kind => Rule("junk", "junk {kind}"))
  var compared = 0
  for seed in 0..800 {
    var rng = random.new(seed), lattice = lattice_of_size(edit rng, 3 + seed % 3)
    for at in 0..lattice.end by 10 {
      tokens = List.filled_by(3, text => Token { ..mark(at, at + 10, "x", 0), text: "{text}" })
      lattice.tokens.extend(tokens)
    }

    rules = random_rules(edit rng) + junk
    if has_negative_loop(rules) { continue }
    all = search(rules, lattice, Int.max_value())
    enough = search(rules, lattice, all.best.size + 1)
    expect all.derivations.all.size <= 2 * enough.derivations.all.size
    if all.best.size > 8 { compared += 1 }
  }

  expect compared > 30
}
