// Why the ranking misses no run. Each run lies in the window of its first leaf, where `best_match`
// finds it or a better one. That match leaves the ranking only when it's full of ones as good.
part of search

spec fn are_cuts_for(wall: Wall, cuts: [Rect]) -> Bool {
  cuts.size == wall.panels.size + wall.spares
    and every cut in cuts { cut.along >= 0 and cut.across >= 0 }
}

// ## The ranking

spec fn is_ranking(stock: Stock, query: Query, cuts: [Rect], ranked: [Found]) -> Bool {
  ranked.size <= query.count
    and is_sorted(ranked)
    and starts_differ(ranked)
    and every found in ranked { is_genuine(stock, query, cuts, found) }
}

spec fn is_sorted(ranked: [Found]) -> Bool {
  every j in 0..ranked.size {
    every i in 0..j { ranked[i].best.cost <= ranked[j].best.cost }
  }
}

spec fn starts_differ(ranked: [Found]) -> Bool {
  every j in 0..ranked.size {
    every i in 0..j { not start_alike(ranked[i], ranked[j]) }
  }
}

spec fn start_alike(a: Found, b: Found) -> Bool {
  a.log == b.log and a.best.numbers.first() == b.best.numbers.first()
}

spec fn starts_before(found: Found, log: Name, end: Int) -> Bool {
  found.log == log and found.best.numbers.first() is some(number) and number < end
}

spec fn is_genuine(stock: Stock, query: Query, cuts: [Rect], found: Found) -> Bool {
  any leaves: List<Candidate> {
    would_do(stock, query, cuts, found.log, leaves, found.best.position)
      and describes(found.best, leaves)
  }
}

// What a match has to beat, once the ranking is full.
spec fn bar(ranked: [Found], count: Int) -> matching.Cost? { ranked.get(count - 1)?.best.cost }

spec fn keeps(ranked: [Found], count: Int, found: Found) -> Bool {
  ranked.has(found) or (bar(ranked, count) is some(cost) and cost <= found.best.cost)
}

spec fn loses_nothing(ranked: [Found], before: [Found], count: Int) -> Bool {
  (if bar(before, count) is some(was) { bar(ranked, count) is some(cost) and cost <= was })
    and every found in before { keeps(ranked, count, found) }
}

spec fn accounts_for(
  ranked: [Found],
  count: Int,
  log: Name,
  leaves: [Candidate],
  position: Point,
) -> Bool {
  (bar(ranked, count) is some(cost) and is_at_most(cost, leaves)) or any found in ranked {
    found.log == log
      and found.best.numbers.first() == leaves.first()?.number
      and is_settled(found.best, none, leaves, position)
  }
}

// ## Windows

// The runs that start at one leaf are just the runs of its window.
proof fn window_has_the_runs(
  stock: Stock,
  query: Query,
  cuts: [Rect],
  log: Name,
  low: Int,
  high: Int,
  candidates: [Candidate],
  first: Int,
  window: [Candidate],
) {
  require are_cuts_for(query.wall, cuts) and is_in_scope(stock, query.scope, log)
  require is_in_sequence(candidates) and 0 <= first < candidates.size
  require every candidate: Candidate {
    candidates.has(candidate)
      == (low <= candidate.number <= high and is_free(stock, query, log, candidate))
  }

  require high >= min(candidates[first].number + cuts.size + query.wall.skips, max_leaf_number)
  require window.is_prefix_of(candidates[first..])
  require every at, candidate in candidates[first..] {
    (at < window.size)
      == (candidate.number - candidates[first].number < cuts.size + query.wall.skips)
  }

  claim is_in_sequence(window)
  claim every leaves: List<Candidate>, position: Point {
    if is_run(window, cuts, leaves, position) {
      would_do(stock, query, cuts, log, leaves, position) and leaves[0] == candidates[first]
    }
  }

  claim every leaves: List<Candidate>, position: Point {
    if would_do(stock, query, cuts, log, leaves, position) and leaves[0] == candidates[first] {
      is_run(window, cuts, leaves, position) and cuts.size <= window.size
    }
  } by {
    prove every leaf in leaves { window.has(leaf) }
    prove every i in 0..leaves.size { (window.find(leaves[i]) else 0) >= i }
  }
}

// ## Offers

spec fn is_offer_of(offer: Offer, wall: Wall, found: Found) -> Bool {
  offer.run.wall == wall
    and offer.run.log == found.log
    and offer.run.numbers == found.best.numbers
    and offer.run.position == found.best.position
    and offer.waste == found.best.cost.area - finished_area(wall)
}

proof fn offers_follow_ranking(
  stock: Stock,
  query: Query,
  cuts: [Rect],
  ranked: [Found],
  offers: [Offer],
) {
  require is_ranking(stock, query, cuts, ranked) and offers.size == ranked.size
  require every i in 0..offers.size { is_offer_of(offers[i], query.wall, ranked[i]) }
  claim every offer in offers { is_honest(stock, query, cuts, offer) }
  claim every i in 0..offers.size { skips_of(offers[i].run) == ranked[i].best.cost.skipped }
  claim are_ranked(offers)
  claim every log: Name, leaves: List<Candidate>, position: Point {
    if accounts_for(ranked, query.count, log, leaves, position) {
      is_matched(offers, query, log, leaves, position)
    }
  }
}
