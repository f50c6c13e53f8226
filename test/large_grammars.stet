// Hides each kind of negative loop in a large lexicon, and checks that it's soon found.

import uncertain { Grammar, Rule }
import ./support/checks { Limits, check, timed }

// Each refusal takes about a tenth of a second. A round for each head would take over ten.
const limits = Limits { time: 5s }

fn loop_of(size: Int, way_out: Str) -> List<Rule> {
  List.filled_by(size, n => Rule("loop{n}", "loop{(n + 1) % size}", -1))
    + [Rule("loop0", way_out, 1_000_000)]
}

fn is_refused_for_loop(rules: [Rule]) -> Bool {
  _ = Grammar("word0", rules) catch refusal {
    return refusal is :negative_loop(symbol) and symbol.starts_with("loop")
  }

  false
}

fn main() {
  for body in ["a", "loop0", "loop0 loop0 a"] {
    lexicon = List.filled_by(100_000, n => Rule("word{n}", body))
    for size in [1, 20] {
      for way_out in ["a", ""] {
        name = "a loop of {size} that ends in [{way_out}], among words of [{body}]"
        (is_refused, _) =
          timed(name, limits, () => is_refused_for_loop(lexicon + loop_of(size, way_out)))
        check(name, is_refused)
      }
    }
  }
}
