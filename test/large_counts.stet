// Checks that asking for every reading takes about the time and memory of asking for just enough.

import tasks
import uncertain { Grammar, Lattice, Rule }
import ./support/samples { guess, repeated, row, sum_rules }

data WrongReadings { name: Text }
data TooSlow { name: Text }

// Returns the costs of the readings, and how long they took.
fn timed(grammar: Grammar, lattice: Lattice, count: Int, memory: Int) -> (List<Int>, Duration) {
  limits = tasks.Limits { cpu: :total(10s), memory }
  start = Clock.monotonic()
  costs = tasks.isolated(
    limits: limits,
    () => grammar.parse(lattice, count).readings.map(each => each.cost),
  )
  (costs, Clock.monotonic() - start)
}

// A word has countless paths, but no reading is one, since the last mark isn't a letter.
fn run_sum_or_word() {
  name = "a sum or a word"
  grammar = Grammar(
    "line",
    sum_rules() + [
      Rule("line", "sum"),
      Rule("line", "word"),
      Rule("word", "letter"),
      Rule("word", "word letter"),
    ],
  )

  var lattice = row(repeated("digit plus", 400, "digit"))
  for at in 0..9 { lattice.tokens.push(guess(2 * at, "digit", "7", 4)) }
  for at in 0..800 {
    lattice.tokens.extend([guess(at, "letter", "l", 2), guess(at, "letter", "t", 3)])
  }

  // The machine may be busy, so this goes by the shortest of three times for each count.
  var times = [Duration.from_seconds(60); 2]
  for _ in 0..3 {
    for at, count in [513, Int.max_value()] {
      (costs, time) = timed(grammar, lattice, count, 500_000_000)
      if costs.size != 512 or costs[0] != 1601 or costs[511] != 1628 { fail WrongReadings { name } }
      times[at] = min(times[at], time)
    }
  }

  Console.print("{name}: {times[0]} for just enough, and {times[1]} for every reading")
  if times[1] > times[0] * 2 { fail TooSlow { name } }
}

fn main() { run_sum_or_word() }
