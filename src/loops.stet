// Tells when a search for lowest costs has run into a negative loop.

import graph { Graph }

// `causes` leads from each symbol to those that last made it cheaper, so a cycle in it is a
// negative loop. This returns a head on one, since heads are numbered first and every loop has one.
pub fn head_on_loop(causes: Graph) -> Size? {
  causes.cycles().find_where(cycle => cycle is not none)
}

// A search may take a round for each head, but a loop usually shows long before that. Looking costs
// several rounds' work, so it's only done each time that their number doubles.
pub fn is_time_to_look(rounds: Int) -> Bool { rounds.is_power_of_two() }
