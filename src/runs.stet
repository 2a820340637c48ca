// A run is the leaves that cover one wall, and the position at which they're all cut. Other modules
// can't write its fields.
import server/store
import ./geometry { Point, Rect }
import ./names { LeafKey, LeafList, LeafNumber, Name }
import ./rejection { Rejection }
import ./walls { Wall }

pub type Run {
  pub readonly wall: Wall,
  pub readonly log: Name,
  pub readonly numbers: List<LeafNumber>,  // a leaf for each panel, and then the spares
  pub readonly position: Point,
}
  // **Sequence.** Every panel and spare has a leaf of its own, in the order that they were sliced,
  // and no more are passed over than the wall allows.
  claim @numbers.size == @wall.panels.size + @wall.spares
  claim every i in 1..@numbers.size { @numbers[i - 1] < @numbers[i] }
  claim @numbers[@numbers.size - 1] - @numbers[0] < @numbers.size + @wall.skips

pub Run is store.Row, Equal

// What a run takes from one leaf.
pub data Piece { key: LeafKey, cut: Rect }

pub fn Run.new(wall: Wall, take leaves: LeafList, position: Point) -> Run {
  claim succeeds == is_sequence_for(wall, (old leaves).numbers)
  claim if succeeds {
    result.wall == wall
      and result.log == (old leaves).log
      and result.numbers == (old leaves).numbers
      and result.position == position
  }

  LeafList { log, numbers } = take leaves
  if numbers.size != wall.leaf_count() {
    fail Rejection(
      :sequence,
      "wall {wall.name} takes {wall.leaf_count().with_noun("leaf", "leaves")}",
    )
  }

  for i in 1..numbers.size {
    if numbers[i] <= numbers[i - 1] { fail Rejection(:sequence, "the leaves are out of order") }
  }

  if count_skipped(numbers) > wall.skips {
    fail Rejection(:sequence, "wall {wall.name} may skip only {wall.skips}")
  }

  Run { wall, log, numbers, position }
}

spec fn is_sequence_for(wall: Wall, numbers: [LeafNumber]) -> Bool {
  numbers.size == wall.panels.size + wall.spares
    and every i in 1..numbers.size { numbers[i - 1] < numbers[i] }
    and numbers[numbers.size - 1] - numbers[0] < numbers.size + wall.skips
}

pub fn Run.skipped(self) -> Int { count_skipped(@numbers) }

fn count_skipped(numbers: [LeafNumber]) -> Int {
  numbers[numbers.size - 1] - numbers[0] + 1 - numbers.size
}

pub fn Run.takes(self, key: LeafKey) -> Bool { @log == key.0 and @numbers.has(key.1) }

pub fn Run.is_on(self, leaves: LeafList) -> Bool {
  @log == leaves.log and @numbers == leaves.numbers
}

pub fn Run.pieces(self) -> List<Piece> {
  claim result.size == @numbers.size
  claim every i, piece in result {
    piece.key == (@log, @numbers[i]) and piece.cut == @wall.cuts_at(@position)[i]
  }

  claim have_different_keys(result)
  claim @wall.cuts_at(@position) returns _

  prove every j in 0..@numbers.size {
    every i in 0..j { @numbers[i] < @numbers[j] }
  }

  cuts = @wall.cuts_at(@position)
  List.filled_by(@numbers.size, i => Piece { key: (@log, @numbers[i]), cut: cuts[i] })
}

pub spec fn have_different_keys(pieces: [Piece]) -> Bool {
  every j in 0..pieces.size {
    every i in 0..j { pieces[i].key != pieces[j].key }
  }
}
