# Reviews

## 2027-01-08, at 1875458
I found no wrong reading and no panic. There are three bugs, all of speed. Times are from single runs of a built program, on a machine that was running other cases too.

Below, *the sums* are TICKET.md's grammar, and *the generous prices* are its price list: any skip at 10,000, and a supply of `digit`, `plus`, `open` or `close` at 7,000. Unless it says otherwise, each mark is one token that costs 1, and one reading is asked for.

### Bugs, worst first
**1. Faultless input still waits minutes for repairs, if its numbers have two digits.**
- **Input:** the sums, with `term = digit` replaced by `term = number` (0), `number = digit` (0) and `number = number digit` (700, which is about README.md's cost for a probability of one half). The generous prices. `12 + 12 + … + 12` with 700 numbers, which is 2,099 marks and just one path.
- **Right answer:** one reading at 493,497 with no repairs, in about the plain parse's 0.005 s. The lattice is clean, and TICKET.md asks for "about the time and memory that the plain parse takes". No repair is cheaper, so rule 4 isn't at stake.
- **What it did:** gave that reading after 144 s, in 1.1 GB. With 400 numbers it took 24 s. With the 700 changed to 0 it takes 0.002 s.
- **Two more clean inputs that wait,** with the generous prices, and then get the plain answer:
  - The sums with `sum = sum minus term` (2,000) and `term = minus term` (1,000), and `1 - 1 - … - 1` of 801 marks: 20 s and 1.2 GB, against 0.002 s.
  - The sums unchanged, and the ticket's 1,201-mark sum with each mark at 1,000. Eleven of its 1s, at positions 0, 8, … 80, might be an `open` at 300: 24 s, against 0.002 s. With ten such guesses it takes 0.003 s.

README.md, "The quick answer", admits that such lattices wait. I count it as a bug because it's the very wait that the ticket asks to end, and the owner hasn't accepted it.

**2. Supplying a digit and an operator, which README.md calls fast, can take minutes and gigabytes.**
- **Input:** `sum = product` (0), `sum = sum plus product` (2), `product = term` (0), `product = product times term` (2), `term = digit` (0) and `term = open sum close` (1). Supplies of `digit` and `plus` at 7,000, and no skips. `1 *` written 4,000 times, so that only the last digit is missing.
- **Right answer:** one reading at 23,000 with one repair, in well under a second. README.md's "fast repairs" are "supplying kinds that can't open a nested phrase, such as a digit or an operator", and none of its warnings fits. `1 +` written 4,000 times takes 0.05 s with the same grammar and prices.
- **What it did:** gave that reading after 147 s, in 7 GB. Half as long an input took 28 s and 1.8 GB, and a quarter took 5 s and 450 MB. With only `digit` priced, the whole takes 0.03 s.
- **It isn't only arithmetic.** Take `text = sentence`, `text = text sentence`, `sentence = words stop`, `words = word` and `words = words word`, all at 0, with just a supply of `stop` at 7,000. Then 4,000 words with no stop take 25 s and 1.9 GB.

**3. With thousands of tied readings, the quick answer takes about three times the plain parse's time.** This one is minor.
- **Input:** the sums, the generous prices, and `1 + 1 + … + 1` of 601 marks, where each 1 may also be a `digit` "7" that costs 1. Ask for 3,000 readings.
- **Right answer:** the plain one, in "about the plain parse's time", as README.md says.
- **What it did:** took 19, 24 and 22 s in three runs, where the plain parse took 5, 10 and 8 s. With 1,000 readings, or without the ties, the two are close.

### For the owner to decide
README.md or NOTES.md names each of these, and each could hurt a user.
- **A clean lattice can get a repaired answer, though TICKET.md says that it gets the plain one.** Take the sums, a skip of `smudge` at 10, and `1 + . 2` with a `digit` "42" from 2 to 4 at 20. The plain parse gives `1 + 42` at 24, and the parse with prices gives the repair at 16. SPEC.md's "no cheaper reading is left out" is on the program's side. This is the open question in NOTES.md, and ruling for the ticket would also do away with bugs 1 and 3.
- **Asking for a second reading makes faultless input slow.** The ticket's own 1,201-mark sum, with the generous prices, took 101 s for two readings, and returned the one that a plain parse finds in 0.001 s. By the ticket's definition it isn't clean. But a caller who always asks for the best few gets this wait whenever the recognizer was sure.
- **A very high price can get a price list refused.** With `eq = sum equals sum` over the sums, supplies of `digit` and `equals` at `Int.max_value()`, meant as a last resort, are refused with `:empty_cost_overflow`. That follows the rule that a supply counts as an empty rule.

I didn't list the gaps that the owner has already settled, such as slow right-recursive lists and the lack of a limit on work.

### What I tried
- **60,000 random grammars, lattices and price lists, against a new model** that lists every path and every set of skips. They had many ties, negative costs, empty rules, loops, repeated guesses, tokens with a head's kind, empty and non-ASCII text, positions at the ends of 64 bits, and counts from 0 to `Int.max_value()`. Costs, paths, order, disagreements, refusals for loops and the furthest position all matched. Each lattice that wasn't clean got just the answer that 937aeaf, before the ticket, gives.
- **The ticket's six cases** (the refusal alone for the sixth), both examples in README.md, the demo, and a few costs and prices at the ends of 64 bits. All were right.
- **Large inputs,** which were fine: brackets 100,000 deep, lists of 50,000 items written either way round, a chain of 50,000 rules, 200,000 guesses for one mark, a run of 20,000 smudges, and all 16,384 readings of a short sum.
- **Times with one thing changed:** the count, one rule's cost, one price or one guess. That's what found the bugs.
