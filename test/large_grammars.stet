// Hides each kind of negative loop in a large lexicon, and checks that it's soon found.

import uncertain { Grammar, Rule }

data NotRefusedForLoop { loop_rules: List<Rule> }
data TooSlow { loop_rules: List<Rule>, time: Duration }

// Each refusal takes about a tenth of a second. A round for each head would take over ten.
const time_limit = 5s

fn loop_of(size: Int, way_out: Str) -> List<Rule> {
  List.filled_by(size, n => Rule("loop{n}", "loop{(n + 1) % size}", -1))
    + [Rule("loop0", way_out, 1_000_000)]
}

fn is_refused_for_loop(rules: [Rule]) -> Bool {
  _ = Grammar("word0", rules) catch refusal {
    return refusal is :negative_loop(symbol) and symbol.starts_with("loop")
  }

  false
}

fn run(lexicon: [Rule], loop_rules: [Rule]) {
  start = Clock.monotonic()
  if not is_refused_for_loop(lexicon + loop_rules) { fail NotRefusedForLoop { loop_rules } }
  time = Clock.monotonic() - start
  if time > time_limit { fail TooSlow { loop_rules, time } }
}

fn main() {
  for body in ["a", "loop0", "loop0 loop0 a"] {
    lexicon = List.filled_by(100_000, n => Rule("word{n}", body))
    for size in [1, 20] {
      for way_out in ["a", ""] { run(lexicon, loop_of(size, way_out)) }
    }
  }
}
