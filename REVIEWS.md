# Reviews

## 2027-01-08, at 1875458
I found no wrong reading and no panic. There are three bugs, all of speed. Times are from single runs of a built program, on a machine that was running other cases too.

Below, *the sums* are TICKET.md's grammar, and *the generous prices* are its price list: any skip at 10,000, and a supply of `digit`, `plus`, `open` or `close` at 7,000. Unless it says otherwise, each mark is one token that costs 1, and one reading is asked for.

### Bugs, worst first
**1. Faultless input still waits minutes for repairs, if its numbers have two digits.**
- **Input:** the sums, with `term = digit` replaced by `term = number` (0), `number = digit` (0) and `number = number digit` (700, which is about README.md's cost for a probability of one half). The generous prices. `12 + 12 + … + 12` with 700 numbers, which is 2,099 marks and just one path.
- **Right answer:** one reading at 493,497 with no repairs, in about the plain parse's 0.005 s. The lattice is clean, and TICKET.md asks for "about the time and memory that the plain parse takes". No repair is cheaper, so rule 4 isn't at stake.
- **What it did:** gave that reading after 144 s, in 1.1 GB. With 400 numbers it took 24 s. With the 700 changed to 0 it takes 0.002 s.
- **Two more clean inputs that wait,** with the generous prices, and then get the plain answer:
  - The sums with `sum = sum minus term` (2,000) and `term = minus term` (1,000), and `1 - 1 - … - 1` of 801 marks: 20 s and 1.2 GB, against 0.002 s.
  - The sums unchanged, and the ticket's 1,201-mark sum with each mark at 1,000. Eleven of its 1s, at positions 0, 8, … 80, might be an `open` at 300: 24 s, against 0.002 s. With ten such guesses it takes 0.003 s.

README.md, "The quick answer", admits that such lattices wait. I count it as a bug because it's the very wait that the ticket asks to end, and the owner hasn't accepted it.

**2. Supplying a digit and an operator, which README.md calls fast, can take minutes and gigabytes.**
- **Input:** `sum = product` (0), `sum = sum plus product` (2), `product = term` (0), `product = product times term` (2), `term = digit` (0) and `term = open sum close` (1). Supplies of `digit` and `plus` at 7,000, and no skips. `1 *` written 4,000 times, so that only the last digit is missing.
- **Right answer:** one reading at 23,000 with one repair, in well under a second. README.md's "fast repairs" are "supplying kinds that can't open a nested phrase, such as a digit or an operator", and none of its warnings fits. `1 +` written 4,000 times takes 0.05 s with the same grammar and prices.
- **What it did:** gave that reading after 147 s, in 7 GB. Half as long an input took 28 s and 1.8 GB, and a quarter took 5 s and 450 MB. With only `digit` priced, the whole takes 0.03 s.
- **It isn't only arithmetic.** Take `text = sentence`, `text = text sentence`, `sentence = words stop`, `words = word` and `words = words word`, all at 0, with just a supply of `stop` at 7,000. Then 4,000 words with no stop take 25 s and 1.9 GB.

**3. With thousands of tied readings, the quick answer takes about three times the plain parse's time.** This one is minor.
- **Input:** the sums, the generous prices, and `1 + 1 + … + 1` of 601 marks, where each 1 may also be a `digit` "7" that costs 1. Ask for 3,000 readings.
- **Right answer:** the plain one, in "about the plain parse's time", as README.md says.
- **What it did:** took 19, 24 and 22 s in three runs, where the plain parse took 5, 10 and 8 s. With 1,000 readings, or without the ties, the two are close.

### For the owner to decide
README.md or NOTES.md names each of these, and each could hurt a user.
- **A clean lattice can get a repaired answer, though TICKET.md says that it gets the plain one.** Take the sums, a skip of `smudge` at 10, and `1 + . 2` with a `digit` "42" from 2 to 4 at 20. The plain parse gives `1 + 42` at 24, and the parse with prices gives the repair at 16. SPEC.md's "no cheaper reading is left out" is on the program's side. This is the open question in NOTES.md, and ruling for the ticket would also do away with bugs 1 and 3.
- **Asking for a second reading makes faultless input slow.** The ticket's own 1,201-mark sum, with the generous prices, took 101 s for two readings, and returned the one that a plain parse finds in 0.001 s. By the ticket's definition it isn't clean. But a caller who always asks for the best few gets this wait whenever the recognizer was sure.
- **A very high price can get a price list refused.** With `eq = sum equals sum` over the sums, supplies of `digit` and `equals` at `Int.max_value()`, meant as a last resort, are refused with `:empty_cost_overflow`. That follows the rule that a supply counts as an empty rule.

I didn't list the gaps that the owner has already settled, such as slow right-recursive lists and the lack of a limit on work.

### What I tried
- **60,000 random grammars, lattices and price lists, against a new model** that lists every path and every set of skips. They had many ties, negative costs, empty rules, loops, repeated guesses, tokens with a head's kind, empty and non-ASCII text, positions at the ends of 64 bits, and counts from 0 to `Int.max_value()`. Costs, paths, order, disagreements, refusals for loops and the furthest position all matched. Each lattice that wasn't clean got just the answer that 937aeaf, before the ticket, gives.
- **The ticket's six cases** (the refusal alone for the sixth), both examples in README.md, the demo, and a few costs and prices at the ends of 64 bits. All were right.
- **Large inputs,** which were fine: brackets 100,000 deep, lists of 50,000 items written either way round, a chain of 50,000 rules, 200,000 guesses for one mark, a run of 20,000 smudges, and all 16,384 readings of a short sum.
- **Times with one thing changed:** the count, one rule's cost, one price or one guess. That's what found the bugs.

## 2027-01-08, a second review, at bd7a867
I looked where the review above didn't, and didn't run its bugs again, since the code hasn't changed. I too found no wrong reading and no panic. There are three more bugs of speed, numbered on from its three. The terms are the same as above, and times are from single runs of a built caller, one case at a time.

### Bugs, worst first
**4. Skipping just a full stop, or just a closing bracket, takes gigabytes.**
- **Input:** `text = sentence`, `text = text sentence`, `sentence = words stop`, `words = word` and `words = words word`, all at 0. The only price is a skip of `stop` at 10,000. There are 2,000 sentences, each of 19 words and a stop, and then one stray stop, which makes 40,001 marks.
- **Right answer:** one reading at 50,001 with one skip, in well under a second. README.md's "fast repairs" include "skipping kinds that are only here and there". Only one mark in 20 can be skipped, and never more than two in a row, so its warning about long runs doesn't fit. With a stray smudge in place of the stray stop, and the price on `smudge`, it takes 0.16 s and 52 MB.
- **What it did:** gave that reading after 30 s, in 9 GB. Half as many sentences took 6 s and 2.3 GB, and a quarter took 1.5 s and 580 MB. With a second guess at 2 for each word, and five readings asked for, 1,000 sentences took 33 s and 8.6 GB.
- **With brackets:** the sums, with only a skip of `close` at 10,000. Write `( 1 + 1 ) +` and then `1 +` 22 times, repeat all that 1,000 times, and end with `1 )`, which makes 50,002 marks. The reading at 109,002 took 15 s and 5.2 GB. A stray `(`, with only `open` priced, takes 0.2 s and 95 MB. README.md warns only of skipping *both* brackets.

Unlike bug 2, this needs no supply.

**5. Asking for every reading, in the way that README.md says to, takes minutes where seconds would do.** This is a plain parse, with no prices.
- **Input:** the grammar starts at `line`, and has the sums' rules, with `line = sum`, `line = word`, `word = letter` and `word = word letter` at 0. The marks are `1 + 1 + … + 1`, 201 of them. Each of the first twelve 1s may be a `digit` "7" at 4. Each mark but the last may be a `letter` "l" at 2 or a `letter` "t" at 3, so no reading is a word. The count is `Int.max_value()`.
- **Right answer:** all 4,096 readings, the first at 401, in about the 4 s that a count of 4,097 takes. That count returns them all too, and shows that there are no more. README.md says "To get every reading, pass `Int.max_value()`", and that time grows with "the number of readings that are returned", which is the same in both calls.
- **What it did:** returned 4,096 readings after 124 s, in 1 GB. Without the letters it takes 2.5 s.

**6. Supplying one missing closing bracket takes a minute if the brackets are deeply nested.** This one is minor, since few inputs are so deep.
- **Input:** the sums, with only a supply of `close` at 7,000. `( 1 +` is written 1,000 times, then `1`, and then `)` 999 times, which makes 4,000 marks.
- **Right answer:** one reading at 14,000 with one supply, in well under a second. README.md says that "Supplying a closing bracket is fast while few are missing", and just one is. As many brackets side by side, with one missing, take 0.009 s.
- **What it did:** gave that reading after 61 s, in 450 MB.

### For the owner to decide
- **A lattice with a gap waits for the whole search for repairs, which can't find anything.** Take the sums, the generous prices, and `1 + 1 + … + 1` of 2,401 marks with no token for the last `+`. It took 87 s and 1.3 GB to return no readings. A plain parse takes 0.002 s, and `furthest_position` shows the gap. README.md calls these prices slow, and doesn't advise looking for a gap first.
- **One impossible guess can lose every good reading.** README.md's cost for a probability of 0 is infinite, so a caller may well use `Int.max_value()`. Give `1 + 1` a `digit` "7" from 0 to 1 at that cost. Asked for one reading, it gives `1 + 1` at 5. Asked for two, it fails with `CostOverflow`, as README.md's table says that it should.
- **With prices, which reading is best can depend on how many are asked for.** Take the sums, a skip of `smudge` at 10, and `1 + . 1` with a `digit` "42" from 2 to 4 at 12. Both readings cost 16. Asked for one, it gives `1 + 42`. Asked for two, it puts the repaired `1 + 1` first. That follows from the ticket, and from NOTES.md's rule on ties.

### What I tried
All of it went through a separate project that got the package by `stet add`.
- **1,500 random grammars with inputs built from a known answer,** longer than a model that lists every path and skip can take. Each was a sentence of 12 to 30 marks, with random damage, added guesses and many ties, and counts on both sides of 8 and of 64. All of these held:
  - The best reading never cost more than the known one.
  - The costs matched those of a plain parse with the repairs written out as rules. So did the paths and their order, unless a clean lattice got the plain answer.
  - Mirroring the grammar and the lattice changed no cost, and an empty price list gave the plain costs, paths and trees.
  - None of the 22,308 repaired readings had a path that was as cheap unrepaired.
- **One `Repairer` shared by 64 tasks,** with a symbol that has a space in its name, one with an empty name, and tabs and line ends in a body. The answers matched those of one call after another.
- **Speed against 937aeaf,** before the ticket, on 50,001 marks. A plain parse is no slower, and a lattice that isn't clean is slower by less than a plain parse.
- **One repair priced at a time,** on the sums, on lists and sentences, and on a grammar like JSON's. That found bugs 4 and 6.
- **Other large inputs,** which were fine: a dictionary of 50,000 words spelled letter by letter, arithmetic written with empty tails, a blot of 20,000 overlapping smudges, and positions that are all multiples of 2^40.
