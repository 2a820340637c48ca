// Searches the stock for a wall's runs, and ranks them.
part proofs/search

import ./geometry { Distance, Point, Rect }
import ./leaves { has_room, Leaf }
import ./matching {
  area_of, Candidate, describes, fits_at, is_at_most, is_in_sequence, is_no_later, is_run,
  is_settled, Match, skipped_by,
}
import ./names { LeafKey, LeafList, LeafNumber, max_leaf_number, Name }
import ./runs { Run }
import ./stock { Stock }
import ./walls { Wall }

pub const max_offers = 1_000

// A search copies a log's leaves a batch at a time, to stay within its connection's memory. A batch
// takes up to about 1 MB, and a whole log 20 MB.
const batch_size = 500

pub type Scope = everywhere | log(Name) | species(Name)

pub data Query {
  wall: Wall,
  scope: Scope,
  excluded: Map<LeafKey, Name>,    // the leaves that the draft's other walls have
  reusable: Set<LeafKey> = Set(),  // the promised leaves that an amendment may choose again
  count: Int,
} where 1 <= count <= max_offers

// `waste` is the area of the run's leaves, less that of the finished panels, in square millimeters.
pub data Offer { run: Run, waste: Int }

// The best match from one first leaf of a log.
data Found { log: Name, best: Match }

// Returns the best offers, at most one for each first leaf. They're in order of waste, and then of
// leaves skipped, log and first leaf.
pub fn find_offers(stock: Stock, query: Query) -> List<Offer> {
  spec cuts_at_origin = query.wall.cuts_at(Point { along: 0, across: 0 })
  claim fails == (query.scope is :log(log) and stock.logs.row(log) is none)

  // Each offer would do, and says its real waste.
  claim if succeeds {
    result.size <= query.count
      and every offer in result { is_honest(stock, query, cuts_at_origin, offer) }
  }

  claim if succeeds { are_ranked(result) }

  // No run that would do is missed.
  claim if succeeds {
    every log: Name, leaves: List<Candidate>, position: Point {
      if would_do(stock, query, cuts_at_origin, log, leaves, position) {
        is_matched(result, query, log, leaves, position)
      }
    }
  }

  wall = query.wall
  cuts = wall.cuts_at(Point { along: 0, across: 0 })
  var ranked = List<Found>()
  logs = logs_in(stock, query.scope)
  for done, log in logs {
    invariant every found in ranked { logs[..done].has(found.log) }
    invariant every other: Name, leaves: List<Candidate>, position: Point {
      if logs[..done].has(other) and would_do(stock, query, cuts, other, leaves, position) {
        accounts_for(ranked, query.count, other, leaves, position)
      }
    }

    rank_log(edit ranked, stock, query, cuts, log)
  }

  offers = ranked.map(found => offer_of(wall, found))
  proof offers_follow_ranking(stock, query, cuts, ranked, offers)
  offers
}

// Adds one log's matches to the ranking.
fn rank_log(edit ranked: List<Found>, stock: Stock, query: Query, cuts: [Rect], log: Name) {
  proved require are_cuts_for(query.wall, cuts) and is_in_scope(stock, query.scope, log)
  proved require is_ranking(stock, query, cuts, ranked)
    and every found in ranked { found.log != log }
  claim every found in ranked { found.log == log or (old ranked).has(found) }
  claim is_ranking(stock, query, cuts, ranked) and loses_nothing(ranked, old ranked, query.count)
  claim every leaves: List<Candidate>, position: Point {
    if would_do(stock, query, cuts, log, leaves, position) {
      accounts_for(ranked, query.count, log, leaves, position)
    }
  }

  // Most logs fit in one batch, however their leaves are numbered.
  step = if stock.leaves.count_under(log) <= batch_size { max_leaf_number } else { batch_size }
  var low = 1
  while low <= max_leaf_number {
    invariant every leaves: List<Candidate>, position: Point {
      if would_do(stock, query, cuts, log, leaves, position) and leaves[0].number < low {
        accounts_for(ranked, query.count, log, leaves, position)
      }
    }

    rank_batch(edit ranked, stock, query, cuts, log, low, low + step)
    low += step
  }
}

// Adds the matches whose first leaf is numbered from `low` up to, but not including, `end`.
fn rank_batch(
  edit ranked: List<Found>,
  stock: Stock,
  query: Query,
  cuts: [Rect],
  log: Name,
  low: LeafNumber,
  end: Int,
) {
  proved require low < end
  proved require are_cuts_for(query.wall, cuts) and is_in_scope(stock, query.scope, log)
  proved require is_ranking(stock, query, cuts, ranked)
    and every found in ranked { found.log != log or starts_before(found, log, low) }
  claim every found in ranked { (old ranked).has(found) or starts_before(found, log, end) }

  claim is_ranking(stock, query, cuts, ranked) and loses_nothing(ranked, old ranked, query.count)
  claim every leaves: List<Candidate>, position: Point {
    if would_do(stock, query, cuts, log, leaves, position) and low <= leaves[0].number < end {
      accounts_for(ranked, query.count, log, leaves, position)
    }
  }

  // The batch's last runs reach into the next one.
  high = min(end + cuts.size + query.wall.skips, max_leaf_number)
  candidates = free_leaves(stock, log, query, low, high)
  for first in 0..candidates.partition_point(candidate => candidate.number < end) {
    invariant every found in ranked {
      (old ranked).has(found)
        or (found.log == log
          and any done in candidates[..first] { found.best.numbers.first() == done.number })
    }

    // A match leaves the ranking only when that's full of ones that are as good.
    invariant is_ranking(stock, query, cuts, ranked)
      and loses_nothing(ranked, old ranked, query.count)
    invariant every leaves: List<Candidate>, position: Point {
      if would_do(stock, query, cuts, log, leaves, position)
          and candidates[..first].has(leaves[0]) {
        accounts_for(ranked, query.count, log, leaves, position)
      }
    }

    window = within_reach(candidates[first..], query.wall)
    proof window_has_the_runs(stock, query, cuts, log, low, high, candidates, first, window)
    if window.size < cuts.size { continue }

    // Matches are found in order of log and first leaf, so the earlier one wins a tie.
    to_beat = ranked.get(query.count - 1).map(last => last.best.cost)
    best = matching.best_match(window, cuts, to_beat) else continue
    add_to_ranking(edit ranked, Found { log, best }, query.count)
  }
}

fn add_to_ranking(edit ranked: List<Found>, take found: Found, count: Int) {
  proved require is_sorted(ranked) and ranked.size <= count and count >= 1
  proved require starts_differ(ranked) and every other in ranked { not start_alike(other, found) }
  claim is_sorted(ranked) and ranked.size <= count and starts_differ(ranked)
  claim every entry in ranked { entry == old found or (old ranked).has(entry) }
  claim loses_nothing(ranked, old ranked, count) and keeps(ranked, count, old found)

  ranked.insert(ranked.partition_point(other => other.best.cost <= found.best.cost), found)
  ranked.truncate(count)
}

fn offer_of(wall: Wall, found: Found) -> Offer {
  claim is_offer_of(result, wall, found)

  Match { numbers, position, cost } = found.best
  run = Run(wall, LeafList { log: found.log, numbers }, position) catch _ {
    panic("a match is in sequence")
  }

  Offer { run, waste: cost.area - wall.panels.sum(panel => panel.length * panel.width) }
}

fn logs_in(stock: Stock, scope: Scope) -> List<Name> {
  claim fails == (scope is :log(log) and stock.logs.row(log) is none)
  claim if succeeds {
    every j in 0..result.size {
      every i in 0..j { result[i] != result[j] }
    }
  }

  claim if succeeds {
    every log: Name { result.has(log) == is_in_scope(stock, scope, log) }
  }

  match scope {
    :everywhere => stock.logs.all().keys()
    :species(species) =>
      stock.logs.all().keys().filter(log => stock.logs.get(log)?.species == species)
    :log(log) => {
      stock.check_has_log(log)
      [log]
    }
  }
}

// Returns the log's free leaves from `low` through `high`.
fn free_leaves(
  stock: Stock,
  log: Name,
  query: Query,
  low: LeafNumber,
  high: LeafNumber,
) -> List<Candidate> {
  claim is_in_sequence(result)
  claim every candidate: Candidate {
    result.has(candidate)
      == (low <= candidate.number <= high and is_free(stock, query, log, candidate))
  }

  rows = stock.leaves.all().under(log).from((log, low)).through((log, high)).to_list()
  prove every j in 0..rows.size {
    every i in 0..j { rows[i].0.1 < rows[j].0.1 }
  }

  prove every key: LeafKey, leaf: Leaf {
    rows.has((key, leaf))
      == (key.0 == log and low <= key.1 <= high and stock.leaves.row(key) == leaf)
  }

  var candidates = List<Candidate>()
  spec all_rows = rows
  for at, (key, leaf) in take rows {
    invariant is_in_sequence(candidates)
    invariant every candidate: Candidate {
      candidates.has(candidate)
        == (all_rows[..at].has(((log, candidate.number), candidate.leaf))
          and is_free(stock, query, log, candidate))
    }

    if (leaf.promise is none or query.reusable.has(key)) and not query.excluded.has(key) {
      candidates.push(Candidate { number: key.1, leaf })
    }
  }

  candidates
}

// Returns the leaves that a run from the first of these may take. A number that isn't among them
// counts as skipped, since the grain has moved on by a leaf all the same.
fn within_reach(candidates: [Candidate], wall: Wall) -> [Candidate] {
  proved require candidates.size > 0 and is_in_sequence(candidates)
  claim result.is_prefix_of(candidates)
    and result.size <= wall.panels.size + wall.spares + wall.skips
  claim every at, candidate in candidates {
    (at < result.size)
      == (candidate.number - candidates[0].number < wall.panels.size + wall.spares + wall.skips)
  }

  prove every at in 0..candidates.size { candidates[at].number >= candidates[0].number + at }
  end = candidates[0].number + wall.leaf_count() + wall.skips
  candidates[..candidates.partition_point(candidate => candidate.number < end)]
}

// ## What a joiner expects of the offers

spec fn is_in_scope(stock: Stock, scope: Scope, log: Name) -> Bool {
  stock.logs.row(log) is some(timber) and match scope {
    :everywhere => true
    :log(name) => log == name
    :species(species) => timber.species == species
  }
}

// Whether that leaf is in the stock, and is free or reusable, and no other wall has it.
spec fn is_free(stock: Stock, query: Query, log: Name, candidate: Candidate) -> Bool {
  key = (log, candidate.number)
  stock.leaves.row(key) == candidate.leaf
    and (candidate.leaf.promise is none or query.reusable.has(key))
    and not query.excluded.has(key)
}

// Whether those leaves of the log could cover the wall, with its cuts moved to that position.
spec fn would_do(
  stock: Stock,
  query: Query,
  cuts: [Rect],
  log: Name,
  leaves: [Candidate],
  position: Point,
) -> Bool {
  is_in_scope(stock, query.scope, log)
    and leaves.size == cuts.size > 0
    and is_in_sequence(leaves)
    and skipped_by(leaves) <= query.wall.skips
    and position.along >= 0
    and position.across >= 0
    and every leaf in leaves { is_free(stock, query, log, leaf) }
    and every i in 0..leaves.size { fits_at(leaves[i].leaf, cuts[i], position) }
}

spec fn finished_area(wall: Wall) -> Int { wall.panels.sum(panel => panel.length * panel.width) }

spec fn skips_of(run: Run) -> Int {
  run.numbers[run.numbers.size - 1] - run.numbers[0] + 1 - run.numbers.size
}

spec fn is_honest(stock: Stock, query: Query, cuts: [Rect], offer: Offer) -> Bool {
  run = offer.run
  run.wall == query.wall and any leaves: List<Candidate> {
    would_do(stock, query, cuts, run.log, leaves, run.position)
      and run.numbers == leaves.map(it => it.number)
      and offer.waste == area_of(leaves) - finished_area(query.wall)
  }
}

spec fn ranks_no_lower(offer: Offer, waste: Int, skipped: Int) -> Bool {
  offer.waste < waste or (offer.waste == waste and skips_of(offer.run) <= skipped)
}

// The least waste comes first. No two start at the same leaf, so repeats can't fill the list.
spec fn are_ranked(offers: [Offer]) -> Bool {
  every j in 0..offers.size {
    every i in 0..j {
      (a, b) = (offers[i], offers[j])
      ranks_no_lower(a, b.waste, skips_of(b.run))
        and (a.run.log != b.run.log or a.run.numbers.first() != b.run.numbers.first())
    }
  }
}

// Whether an offer from the same first leaf is as good as that run, or else the list is full of
// offers that are.
spec fn is_matched(
  offers: [Offer],
  query: Query,
  log: Name,
  leaves: [Candidate],
  position: Point,
) -> Bool {
  waste = area_of(leaves) - finished_area(query.wall)
  skipped = skipped_by(leaves)
  (offers.size == query.count and every offer in offers { ranks_no_lower(offer, waste, skipped) })
    or any offer in offers {
      is_tie = offer.waste == waste and skips_of(offer.run) == skipped
      offer.run.log == log
        and offer.run.numbers.first() == leaves.first()?.number
        and ranks_no_lower(offer, waste, skipped)
        and (not is_tie or is_no_later(offer.run.position, position))
    }
}

// The search moves the cuts from the origin, while CHOOSE and COMMIT lay them out afresh. They
// agree on which are clear.
pub proof fn search_and_commit_agree(
  wall: Wall,
  along: Distance,
  across: Distance,
  at: Size,
  leaf: Leaf,
) {
  require at < wall.panels.size + wall.spares

  spec position = Point { along, across }
  claim fits_at(leaf, wall.cuts_at(Point { along: 0, across: 0 })[at], position)
    == has_room(leaf, wall.cuts_at(position)[at])
}
