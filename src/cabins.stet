// A cabin as it's saved: a run for each of its walls, and which of those walls have been cut.
//
// In this program's names, a "cut" by itself is always a rectangle on a leaf. A name that's about
// the mark which CUT puts on a wall has "wall" in it too.
import ./names { LeafKey, Name }
import ./rejection { Rejection }
import ./runs { have_different_keys, Piece, Run }

pub data Cabin {
  runs: List<Run>,
  cut_walls: List<Name> = [],  // the walls whose veneer has been cut
}

pub fn Cabin.is_wall_cut(self, run: Run) -> Bool { @cut_walls.has(run.wall.name) }

pub fn Cabin.takes(self, key: LeafKey) -> Bool {
  claim result == @lists(key)

  @runs.any(run => run.takes(key))
}

pub fn Cabin.find_wall(self, wall: Name) -> Size {
  claim succeeds == any run in @runs { run.wall.name == wall }
  claim if succeeds { result < @runs.size and @runs[result].wall.name == wall }

  @runs.find_where(run => run.wall.name == wall) else fail Rejection(:missing, "wall {wall}")
}

// Leaves out each wall that's among those runs, with the same description, leaves and position.
pub fn Cabin.without(self, runs: [Run]) -> Cabin {
  // The rules and the code both call this too.
  claim every run: Run {
    result.runs.has(run) == (@runs.has(run) and not runs.has(run))
  }

  claim every key: LeafKey { result.lists(key) == is_on_changed_wall(@runs, runs, key) }
  claim result.cut_walls == @cut_walls
  claim if share_no_leaf(@runs) { share_no_leaf(result.runs) }

  Cabin { ..self, runs: @runs.filter(run => not runs.has(run)) }
}

pub fn Cabin.pieces(self) -> List<Piece> {
  // The rules and the code both call this, so only these claims would notice a mistake in it.
  claim every run in @runs {
    every i, number in run.numbers {
      result.has(Piece { key: (run.log, number), cut: run.wall.cuts_at(run.position)[i] })
    }
  }

  claim every piece in result {
    any run in @runs {
      any i, number in run.numbers {
        piece.key == (run.log, number) and piece.cut == run.wall.cuts_at(run.position)[i]
      }
    }
  }

  claim share_no_leaf(@runs) == have_different_keys(result)
  claim every run in @runs { run.wall.cuts_at(run.position) returns _ }

  var pieces = List<Piece>()
  for at, run in @runs {
    invariant share_no_leaf(@runs[..at]) == have_different_keys(pieces)
    invariant every earlier in @runs[..at] { earlier.wall.cuts_at(earlier.position) returns _ }
    invariant every earlier in @runs[..at] {
      every i, number in earlier.numbers {
        pieces.has(Piece {
          key: (earlier.log, number),
          cut: earlier.wall.cuts_at(earlier.position)[i],
        })
      }
    }

    invariant every piece in pieces {
      any earlier in @runs[..at] {
        any i, number in earlier.numbers {
          piece.key == (earlier.log, number)
            and piece.cut == earlier.wall.cuts_at(earlier.position)[i]
        }
      }
    }

    pieces.append(run.pieces())
  }

  pieces
}

// ## What the claims say of a cabin

pub spec fn Cabin.lists(self, key: LeafKey) -> Bool {
  any run in @runs { run.log == key.0 and run.numbers.has(key.1) }
}

// Whether the leaf is on one of these runs that isn't among the others.
pub spec fn is_on_changed_wall(runs: [Run], others: [Run], key: LeafKey) -> Bool {
  any run in runs { run.takes(key) and not others.has(run) }
}

// A run never repeats a leaf of its own, so this only compares different runs.
pub spec fn share_no_leaf(runs: [Run]) -> Bool {
  every j, run in runs {
    every earlier in runs[..j] {
      earlier.log != run.log or every number in run.numbers { not earlier.numbers.has(number) }
    }
  }
}
