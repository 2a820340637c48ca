// Compares the search with the model in search_model.tests, on random stocks.
import random { Rng }
import ./cabins { Cabin }
import ./geometry { Rect }
import ./names { LeafNumber }
import ./search_model {
  best_of_each_start, max_side, model_cuts, model_fits, model_long_runs, model_runs, ModelLeaf,
  ModelRun,
}
import ./walls { Panel, Pattern }

const leaves_per_log = 8
const log_species: List<(Name, Name)> = [("a", "teak"), ("b", "oak"), ("c", "teak")]

// ## Random stocks and walls

fn random_leaf(edit rng: Rng, log: Name, number: LeafNumber, most_flaws: Int) -> ModelLeaf {
  length = rng.between(max_side - 2, max_side)
  width = rng.between(max_side - 2, max_side)
  flaws = List.filled_by(rng.between(0, most_flaws), _ => {
    along = rng.below(length)
    across = rng.below(width)
    Rect {
      along,
      across,
      length: rng.between(1, min(3, length - along)),
      width: rng.between(1, min(3, width - across)),
    }
  })

  ModelLeaf { log, number, length, width, flaws }
}

fn random_wall(edit rng: Rng) -> Wall {
  Wall {
    name: "port",
    pattern: Pattern.all[rng.below(2)],
    trim: if rng.chance(0.3) { 1 } else { 0 },
    skips: rng.between(0, 4),
    spares: rng.between(0, 2),
    panels: List.filled_by(rng.between(1, 4), _ => Panel {
      length: rng.between(1, 5),
      width: rng.between(1, 5),
      rise: rng.between(0, 2),
    }),
  }
}

fn promise_leaf(edit stock: Stock, key: LeafKey) {
  panels: List<Panel> = [Panel { length: 1, width: 1 }]
  wall = Wall { name: "door", pattern: :slip, trim: 0, skips: 0, spares: 0, panels }
  stock.add_leaf(key, max_side, max_side, [])
  run = Run(wall, LeafList { log: key.0, numbers: [key.1] }, Point { along: 0, across: 0 })
  stock.commit("cabin-{key.0}{key.1}", Cabin { runs: [run] })
}

// Fills a log, and returns its free leaves. Of the others, some are promised, some are on another
// wall, and some were never recorded.
fn fill_log(
  edit rng: Rng,
  edit stock: Stock,
  edit query: Query,
  log: Name,
  size: Int,
  most_flaws: Int,
) -> List<ModelLeaf> {
  var free = List<ModelLeaf>()
  for number in 1..=size {
    leaf = random_leaf(edit rng, log, number, most_flaws)
    match rng.below(20) {
      0 => {}
      1 => promise_leaf(edit stock, (log, number))
      fate => {
        stock.add_leaf((log, number), leaf.length, leaf.width, leaf.flaws)
        if fate == 2 { query.excluded[(log, number)] = "bow" } else { free.push(leaf) }
      }
    }
  }

  free
}

fn summary_of(offer: Offer) -> ModelRun {
  run = offer.run
  Point { along, across } = run.position
  ModelRun {
    waste: offer.waste,
    skipped: run.skipped(),
    log: run.log,
    first: run.numbers[0],
    along,
    across,
  }
}

// Returns how many offers there were.
fn compare_with_model(seed: u64) -> Int {
  var rng = random.new(seed), stock = Stock(), every_run = List<(ModelRun, List<LeafNumber>)>()
  scope: Scope = match rng.below(4) {
    0 => :log("b")
    1 => :species("teak")
    else => :everywhere
  }

  count = [1, 2, 5, 100][rng.below(4)]
  var query = Query { wall: random_wall(edit rng), scope, excluded: Map(), count }
  for (log, species) in log_species {
    stock.add_log(log, species)
    most_flaws = rng.between(0, 6)
    free = fill_log(edit rng, edit stock, edit query, log, leaves_per_log, most_flaws)
    if scope == :everywhere or scope == :log(log) or scope == :species(species) {
      every_run.append(model_runs(free, query.wall))
    }
  }

  expected = best_of_each_start(every_run.map(it => it.0))
  offers = find_offers(stock, query).map(offer => (summary_of(offer), copy offer.run.numbers))
  expect offers.map(it => it.0) == expected.first_items(count)
  expect offers.all(offer => every_run.has(offer))
  offers.size
}

test "the search agrees with the model" (seed: u64) { _ = compare_with_model(seed) }

test "the search agrees with the model on 1,000 fixed stocks, of which many have offers" {
  set_time_limit(120s)
  counts = List.filled_by(1_000, seed => compare_with_model(u64(seed)))
  expect counts.count(offers => offers == 0) > 100
  expect counts.count(offers => offers > 1) > 300
}

// ## Long walls

test "the model for long walls agrees with the one that tries every set of leaves" (seed: u64) {
  var rng = random.new(seed)
  wall = random_wall(edit rng)
  free = List.filled_by(10, i => random_leaf(edit rng, "a", i + 1, 3)).filter(_ => rng.chance(0.9))
  expect best_of_each_start(model_long_runs(free, wall))
    == best_of_each_start(model_runs(free, wall).map(it => it.0))
}

// A wall with up to the most panels, skips and spares. Its panels are small, so that runs exist.
fn random_long_wall(edit rng: Rng) -> Wall {
  is_largest = rng.chance(0.3)
  Wall {
    name: "port",
    pattern: Pattern.all[rng.below(2)],
    trim: if rng.chance(0.2) { 1 } else { 0 },
    skips: if is_largest { 8 } else { rng.between(0, 8) },
    spares: if is_largest { 8 } else { rng.between(0, 8) },
    panels: List.filled_by(if is_largest { 32 } else { rng.between(5, 32) }, _ => Panel {
      length: rng.between(2, 3),
      width: if rng.chance(0.1) { 3 } else { 2 },
      rise: rng.between(0, 1),
    }),
  }
}

// Returns the offers.
fn compare_long_wall_with_model(seed: u64) -> List<Offer> {
  var rng = random.new(seed), stock = Stock()
  wall = random_long_wall(edit rng)
  count = [1, 3, 100][rng.below(3)]
  var query = Query { wall, scope: :everywhere, excluded: Map(), count }
  stock.add_log("a", "teak")
  most_flaws = rng.between(1, 3)
  free = fill_log(edit rng, edit stock, edit query, "a", 56, most_flaws)

  offers = find_offers(stock, query)
  expect offers.map(summary_of)
    == best_of_each_start(model_long_runs(free, wall)).first_items(count)
  for offer in offers {
    run = offer.run
    taken = free.filter(leaf => run.numbers.has(leaf.number))
    expect taken.map(leaf => leaf.number) == run.numbers
    expect model_fits(taken, model_cuts(wall), run.position.along, run.position.across)
    expect offer.waste
      == taken.sum(it => it.length * it.width) - wall.panels.sum(it => it.length * it.width)
  }

  offers
}

test "the search agrees with the model on long walls" (seed: u64) {
  _ = compare_long_wall_with_model(seed)
}

test "the search agrees with the model on 60 fixed long walls, up to the longest run" {
  set_time_limit(120s)
  runs = List
    .filled_by(60, seed => compare_long_wall_with_model(u64(seed)))
    .flat_map(offers => offers.map(offer => offer.run))
  expect runs.count(run => run.position != Point { along: 0, across: 0 }) > 50
  expect runs.count(run => run.numbers.size == 40 and run.skipped() == 8) > 5
}

// ## Long logs

test "in the longest log, a run is found once from every leaf, however far it has to reach" {
  panels = List.filled(2, Panel { length: 1, width: 1 })
  wall = Wall { name: "port", pattern: :slip, trim: 0, skips: 8, spares: 0, panels }
  query = Query { wall, scope: :everywhere, excluded: Map(), count: max_offers }

  // Only every ninth leaf is recorded, so each run needs all of its skips.
  first = each(1, 991) + each(0..9)
  var stock = Stock()
  stock.add_log("a", "teak")
  for i in 0..=max_offers { stock.add_leaf(("a", first + 9 * i), 1, 1, []) }

  expect find_offers(stock, query).map(offer => Int(offer.run.numbers[0]))
    == List.filled_by(max_offers, i => first + 9 * i)
}
