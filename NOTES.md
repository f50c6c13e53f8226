# Notes

## Open questions about the spec
- **Are two tokens that differ only in cost the same token?** Here they are, and the cheaper one is used. Otherwise two readings could look exactly alike.
- **Do readings disagree where their tokens match and their trees don't?** Here they don't. A disagreement is about tokens, which are what the recognizer was unsure of.
- **What kind of number is a cost?** Here it's a whole number, since sums have to be exact. A caller with probabilities scales and rounds their logarithms.
- **Are the same words at different positions the same token path?** Here they aren't. So a speech lattice that's unsure where a word ends can fill the best few with one sentence. The other choice is to keep the cheapest timing of each.
- **Does every unambiguous list have to be fast?** Here a right-recursive one can take quadratic time, and README.md says to write it the other way. Mending that needs a new kind of chart entry, and a new proof that nothing is left out.
- **Should there be a limit on a parse's work, or on a tree's size?** Here there's none, so the inputs under "Speed" in README.md can use all the memory. A limit would add an option and a failure, and matters if grammars or lattices come from strangers.

## Rules that must always hold
1. Every reading follows one unbroken path, from the lattice's start to its end.
2. Every reading's nodes form one tree, which fits the grammar and has that path as its leaves.
3. A reading's cost is exactly the sum of its token and rule costs.
4. Readings come cheapest first, and no cheaper reading is left out.
5. The same token path is never returned twice.
6. The disagreements show every place where the readings take different tokens, and no other.
7. Each node's `first`, `end` and `cost` are those of what's under it.
8. A grammar or a lattice is only refused for a reason that README.md lists, and the symbol or token that's named has that fault.

## Other rules
- Tokens that reach outside the lattice's start and end are ignored, but one that doesn't move forward is refused wherever it is.
- Of tokens that differ only in cost, a path names the first of the cheapest.
- A token may have the kind of a rule's head, and then stands for that whole symbol, even the start symbol.
- A grammar is refused for a negative loop, or for an empty symbol whose cost overflows, even if the start symbol can't reach those rules.
- A grammar that has both a negative loop and an empty symbol whose cost overflows may be refused for either, even if it's the loop that makes that cost overflow.
- Which tree is returned when a path has several at the same lowest cost is not specified, but it's the same on every run.
