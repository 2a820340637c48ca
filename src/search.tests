// Compares the search with a model that tries every set of leaves at every position, a square
// millimeter at a time. The leaves are tiny, so that flaws, edges and ties meet often.
import random { Rng }
import ./geometry { Rect }
import ./names { LeafNumber }
import ./stock { Cabin }
import ./walls { Panel, Pattern }

const max_side = 9
const leaves_per_log = 8
const log_species: List<(Name, Name)> = [("a", "teak"), ("b", "oak"), ("c", "teak")]

// ## The model

data ModelLeaf { log: Name, number: LeafNumber, length: Int, width: Int, flaws: List<Rect> }

// The fields are in the order that settles which run is better.
data ModelRun { waste: Int, skipped: Int, log: Name, first: Int, along: Int, across: Int }

ModelRun is Ordered

// Lays the panels out as a joiner would, by following the grain from each joint to the next.
fn model_cuts(wall: Wall) -> List<Rect> {
  var cuts = List<Rect>(), joint = 0, direction = 1
  for panel in wall.panels {
    far_edge = joint + direction * panel.width
    cuts.push(Rect {
      along: panel.rise - wall.trim,
      across: min(joint, far_edge) - wall.trim,
      length: wall.trim + panel.length + wall.trim,
      width: wall.trim + panel.width + wall.trim,
    })

    if wall.pattern is :book {
      joint = far_edge
      direction = -direction
    }
  }

  butt = cuts.map(cut => cut.along).min() else panic("a wall has a panel")
  edge = cuts.map(cut => cut.across).min() else panic("a wall has a panel")
  cuts = cuts.map(cut => Rect { ..cut, along: cut.along - butt, across: cut.across - edge })
  length = cuts.map(cut => cut.along + cut.length).max() else panic("a wall has a panel")
  width = cuts.map(cut => cut.across + cut.width).max() else panic("a wall has a panel")
  cuts + List.filled(wall.spares, Rect { along: 0, across: 0, length, width })
}

fn ModelLeaf.is_sound_at(self, x: Int, y: Int) -> Bool {
  x < @length and y < @width and not @flaws.any(flaw => {
    flaw.along <= x < flaw.along + flaw.length and flaw.across <= y < flaw.across + flaw.width
  })
}

fn model_fits(taken: [ModelLeaf], cuts: [Rect], along: Int, across: Int) -> Bool {
  for at, cut in cuts {
    for x in cut.along..cut.along + cut.length {
      for y in cut.across..cut.across + cut.width {
        if not taken[at].is_sound_at(along + x, across + y) { return false }
      }
    }
  }

  true
}

// Returns every way to cover the wall from one log's free leaves, with the leaves that it takes.
fn model_runs(free: [ModelLeaf], wall: Wall) -> List<(ModelRun, List<LeafNumber>)> {
  cuts = model_cuts(wall)
  var found = List<(ModelRun, List<LeafNumber>)>()
  for subset in 1..1 << free.size {
    var taken = List<ModelLeaf>(), skipped = 0
    for at, leaf in free {
      if (subset >> at) % 2 == 0 { continue }
      if taken.last() is some(previous) { skipped += leaf.number - previous.number - 1 }
      taken.push(leaf)
    }

    if taken.size != cuts.size or skipped > wall.skips { continue }
    waste = taken.sum(it => it.length * it.width) - wall.panels.sum(it => it.length * it.width)
    for along in 0..max_side {
      for across in 0..max_side {
        if not model_fits(taken, cuts, along, across) { continue }
        run = ModelRun { waste, skipped, log: taken[0].log, first: taken[0].number, along, across }
        found.push((run, taken.map(leaf => leaf.number)))
      }
    }
  }

  found
}

// ## Random stocks and walls

fn random_leaf(edit rng: Rng, log: Name, number: LeafNumber, most_flaws: Int) -> ModelLeaf {
  length = rng.between(max_side - 2, max_side)
  width = rng.between(max_side - 2, max_side)
  flaws = List.filled_by(rng.between(0, most_flaws), _ => {
    along = rng.below(length)
    across = rng.below(width)
    Rect {
      along,
      across,
      length: rng.between(1, min(3, length - along)),
      width: rng.between(1, min(3, width - across)),
    }
  })

  ModelLeaf { log, number, length, width, flaws }
}

fn random_wall(edit rng: Rng) -> Wall {
  Wall {
    name: "port",
    pattern: Pattern.all[rng.below(2)],
    trim: if rng.chance(0.3) { 1 } else { 0 },
    skips: rng.between(0, 4),
    spares: rng.between(0, 2),
    panels: List.filled_by(rng.between(1, 4), _ => Panel {
      length: rng.between(1, 5),
      width: rng.between(1, 5),
      rise: rng.between(0, 2),
    }),
  }
}

fn promise_leaf(edit stock: Stock, key: LeafKey) {
  panels: List<Panel> = [Panel { length: 1, width: 1 }]
  wall = Wall { name: "door", pattern: :slip, trim: 0, skips: 0, spares: 0, panels }
  stock.add_leaf(key, max_side, max_side, [])
  run = Run(wall, key.0, [key.1], Point { along: 0, across: 0 })
  stock.commit("cabin-{key.0}{key.1}", Cabin { runs: [run] })
}

// Fills a log, and returns its free leaves. Of the others, some are promised, some are on another
// wall, and some were never recorded.
fn fill_log(edit rng: Rng, edit stock: Stock, edit query: Query, log: Name) -> List<ModelLeaf> {
  var free = List<ModelLeaf>()
  most_flaws = rng.between(0, 6)
  for number in 1..=leaves_per_log {
    leaf = random_leaf(edit rng, log, number, most_flaws)
    match rng.below(20) {
      0 => {}
      1 => promise_leaf(edit stock, (log, number))
      fate => {
        stock.add_leaf((log, number), leaf.length, leaf.width, leaf.flaws)
        if fate == 2 { query.excluded[(log, number)] = "bow" } else { free.push(leaf) }
      }
    }
  }

  free
}

// Returns how many offers there were.
fn compare_with_model(seed: u64) -> Int {
  var rng = random.new(seed), stock = Stock(), every_run = List<(ModelRun, List<LeafNumber>)>()
  scope: Scope = match rng.below(4) {
    0 => :log("b")
    1 => :species("teak")
    else => :everywhere
  }

  count = [1, 2, 5, 100][rng.below(4)]
  var query = Query { wall: random_wall(edit rng), scope, excluded: Map(), count }
  for (log, species) in log_species {
    stock.add_log(log, species)
    free = fill_log(edit rng, edit stock, edit query, log)
    if scope == :everywhere or scope == :log(log) or scope == :species(species) {
      every_run.append(model_runs(free, query.wall))
    }
  }

  var expected = List<ModelRun>()
  for run in every_run.map(it => it.0).sorted() {
    if not expected.any(it => it.log == run.log and it.first == run.first) { expected.push(run) }
  }

  offers = find_offers(stock, query).map(offer => {
    run = offer.run
    Point { along, across } = run.position
    summary = ModelRun {
      waste: offer.waste,
      skipped: run.skipped(),
      log: run.log,
      first: run.numbers[0],
      along,
      across,
    }

    (summary, copy run.numbers)
  })

  expect offers.map(it => it.0) == expected.first_items(count)
  expect offers.all(offer => every_run.has(offer))
  offers.size
}

test "the search agrees with the model" (seed: u64) { _ = compare_with_model(seed) }

test "the search agrees with the model on 1,000 fixed stocks, of which many have offers" {
  set_time_limit(120s)
  counts = List.filled_by(1_000, seed => compare_with_model(u64(seed)))
  expect counts.count(offers => offers == 0) > 100
  expect counts.count(offers => offers > 1) > 300
}
