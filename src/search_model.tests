// A slow, plain model of the search. It tries every position, a square millimeter at a time, and
// calls none of the server's code. The leaves are tiny, so that flaws, edges and ties meet often.
import ./geometry { Rect }
import ./names { LeafNumber, Name }
import ./walls { Wall }

pub const max_side = 9

pub data ModelLeaf { log: Name, number: LeafNumber, length: Int, width: Int, flaws: List<Rect> }

// The fields are in the order that settles which run is better.
pub data ModelRun { waste: Int, skipped: Int, log: Name, first: Int, along: Int, across: Int }

pub ModelRun is Ordered

// Lays the panels out as a joiner would, by following the grain from each joint to the next.
pub fn model_cuts(wall: Wall) -> List<Rect> {
  var cuts = List<Rect>(), joint = 0, direction = 1
  for panel in wall.panels {
    far_edge = joint + direction * panel.width
    cuts.push(Rect {
      along: panel.rise - wall.trim,
      across: min(joint, far_edge) - wall.trim,
      length: wall.trim + panel.length + wall.trim,
      width: wall.trim + panel.width + wall.trim,
    })

    if wall.pattern is :book {
      joint = far_edge
      direction = -direction
    }
  }

  butt = cuts.map(cut => cut.along).min() else panic("a wall has a panel")
  edge = cuts.map(cut => cut.across).min() else panic("a wall has a panel")
  cuts = cuts.map(cut => Rect { ..cut, along: cut.along - butt, across: cut.across - edge })
  length = cuts.map(cut => cut.along + cut.length).max() else panic("a wall has a panel")
  width = cuts.map(cut => cut.across + cut.width).max() else panic("a wall has a panel")
  cuts + List.filled(wall.spares, Rect { along: 0, across: 0, length, width })
}

fn ModelLeaf.is_sound_at(self, x: Int, y: Int) -> Bool {
  x < @length and y < @width and not @flaws.any(flaw => {
    flaw.along <= x < flaw.along + flaw.length and flaw.across <= y < flaw.across + flaw.width
  })
}

pub fn model_fits(taken: [ModelLeaf], cuts: [Rect], along: Int, across: Int) -> Bool {
  for at, cut in cuts {
    for x in cut.along..cut.along + cut.length {
      for y in cut.across..cut.across + cut.width {
        if not taken[at].is_sound_at(along + x, across + y) { return false }
      }
    }
  }

  true
}

// Returns every way to cover the wall from one log's free leaves, with the leaves that it takes.
pub fn model_runs(free: [ModelLeaf], wall: Wall) -> List<(ModelRun, List<LeafNumber>)> {
  cuts = model_cuts(wall)
  var found = List<(ModelRun, List<LeafNumber>)>()
  for subset in 1..1 << free.size {
    var taken = List<ModelLeaf>(), skipped = 0
    for at, leaf in free {
      if (subset >> at) % 2 == 0 { continue }
      if taken.last() is some(previous) { skipped += leaf.number - previous.number - 1 }
      taken.push(leaf)
    }

    if taken.size != cuts.size or skipped > wall.skips { continue }
    waste = taken.sum(it => it.length * it.width) - wall.panels.sum(it => it.length * it.width)
    for along in 0..max_side {
      for across in 0..max_side {
        if not model_fits(taken, cuts, along, across) { continue }
        run = ModelRun { waste, skipped, log: taken[0].log, first: taken[0].number, along, across }
        found.push((run, taken.map(leaf => leaf.number)))
      }
    }
  }

  found
}

// Returns the best run from each first leaf, best first.
pub fn best_of_each_start(runs: [ModelRun]) -> List<ModelRun> {
  var best = List<ModelRun>()
  for run in runs.sorted() {
    if not best.any(it => it.log == run.log and it.first == run.first) { best.push(run) }
  }

  best
}

// ## Long walls

// A long wall has too many sets of leaves to try. This returns just the best run for each first
// leaf, last leaf and position, which it finds by extending runs a leaf at a time.
pub fn model_long_runs(free: [ModelLeaf], wall: Wall) -> List<ModelRun> {
  cuts = model_cuts(wall)
  finished_area = wall.panels.sum(it => it.length * it.width)
  var found = List<ModelRun>()
  for along in 0..max_side {
    for across in 0..max_side {
      // The least area for the cuts so far, by the numbers of the first and last leaves.
      var least = Map<(Int, Int), Int>()
      for at, cut in cuts {
        usable = free.filter(leaf => model_fits([leaf], [cut], along, across))
        least = if at == 0 {
          Map.of(usable, leaf => ((Int(leaf.number), Int(leaf.number)), leaf.length * leaf.width))
        } else {
          extended(least, usable, longest_span: at + wall.skips)
        }

        if least.is_empty() { break }
      }

      for (first, last), area in least {
        skipped = last - first + 1 - cuts.size
        found.push(ModelRun {
          waste: area - finished_area,
          skipped,
          log: free[0].log,
          first,
          along,
          across,
        })
      }
    }
  }

  found
}

fn extended(
  least: Map<(Int, Int), Int>,
  usable: [ModelLeaf],
  longest_span: Int,
) -> Map<(Int, Int), Int> {
  var longer = Map<(Int, Int), Int>()
  for (first, last), area in least {
    for leaf in usable {
      if leaf.number <= last or leaf.number - first > longest_span { continue }
      total = area + leaf.length * leaf.width
      longer[(first, leaf.number)] = min(total, longer.get((first, leaf.number)) else total)
    }
  }

  longer
}
