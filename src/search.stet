// Searches the stock for a wall's runs, and ranks them.
import ./geometry { Point }
import ./matching { Candidate, Match }
import ./names { LeafKey, Name }
import ./runs { Run }
import ./stock { Stock }
import ./walls { Wall }

pub const max_offers = 1_000

pub type Scope = everywhere | log(Name) | species(Name)

pub data Query {
  wall: Wall,
  scope: Scope,
  excluded: Map<LeafKey, Name>,  // the leaves that the draft's other walls have
  count: Int,
} where 1 <= count <= max_offers

// `waste` is the area of the run's leaves, less that of the finished panels, in square millimeters.
pub data Offer { run: Run, waste: Int }

// Returns the best offers, at most one for each first leaf. They're in order of waste, and then of
// leaves skipped, log and first leaf.
pub fn find_offers(stock: Stock, query: Query) -> List<Offer> {
  wall = query.wall
  cuts = wall.cuts_at(Point { along: 0, across: 0 })
  var ranked = List<(Name, Match)>()
  for log in logs_in(stock, query.scope) {
    candidates = free_leaves(stock, log, query.excluded)
    for first in 0..candidates.size {
      window = within_reach(candidates[first..], wall)
      if window.size < cuts.size { continue }

      // Matches are found in order of log and first leaf, so the earlier one wins a tie.
      to_beat = ranked.get(query.count - 1).map(((_, last)) => last.cost)
      found = matching.best_match(window, cuts, to_beat) else continue
      ranked.insert(ranked.partition_point(((_, other)) => other.cost <= found.cost), (log, found))
      ranked.truncate(query.count)
    }
  }

  ranked.map(((log, found)) => offer_of(wall, log, found))
}

fn offer_of(wall: Wall, log: Name, found: Match) -> Offer {
  run = Run(wall, log, found.numbers, found.position) catch _ { panic("a match is in sequence") }
  Offer { run, waste: found.cost.area - wall.panels.sum(panel => panel.length * panel.width) }
}

fn logs_in(stock: Stock, scope: Scope) -> List<Name> {
  match scope {
    :everywhere => stock.logs.all().keys()
    :species(species) =>
      stock.logs.all().keys().filter(log => stock.logs.get(log)?.species == species)
    :log(log) => {
      stock.check_has_log(log)
      [log]
    }
  }
}

fn free_leaves(stock: Stock, log: Name, excluded: Map<LeafKey, Name>) -> List<Candidate> {
  var candidates = List<Candidate>()
  for row in stock.leaves.all().under(log) {
    if row.value().promise is none and not excluded.has(row.key()) {
      candidates.push(Candidate { number: row.key().1, leaf: row.value() })
    }
  }

  candidates
}

// Returns the leaves that a run from the first of these may take. A number that isn't among them
// counts as skipped, since the grain has moved on by a leaf all the same.
fn within_reach(candidates: [Candidate], wall: Wall) -> [Candidate] {
  end = candidates[0].number + wall.leaf_count() + wall.skips
  candidates[..candidates.partition_point(candidate => candidate.number < end)]
}
