type Small = Int where 0 <= it < 6

fn ranking_of(capacity: Int) -> Ranking {
  Ranking { capacity, paths: Paths.new(6), derivations: Derivations.new() }
}

test "a shortlist has the best paths offered, each at its lowest cost" (
  capacity: Small,
  offers: List<(Small, Small)>,
) {
  var ranking = ranking_of(capacity), shortlist = List<Match>(), lowest = Map<Int, Int>()
  for (edge, cost) in offers {
    _ = ranking.offer(edit shortlist, cost, ranking.paths.single(edge), :token(edge))
    lowest[edge] = min(cost, lowest.get(edge) else cost)
  }

  best = lowest.map((edge, cost) => (cost, edge)).sorted()
  expect shortlist.map(held => (Int(held.cost), Int(held.path))) == best.first_items(capacity)
}

test "an offer says what became of it" {
  var ranking = ranking_of(1), shortlist = List<Match>()
  (first, second) = (ranking.paths.single(0), ranking.paths.single(1))
  expect ranking.offer(edit shortlist, 5, second, :token(1)) is :added
  expect ranking.offer(edit shortlist, 5, second, :token(1)) is :known
  expect ranking.offer(edit shortlist, 6, first, :token(0)) is :outranked
  expect ranking.is_too_dear(shortlist, 6) and not ranking.is_too_dear(shortlist, 5)
  expect ranking.offer(edit shortlist, 5, first, :token(0)) is :added
}
