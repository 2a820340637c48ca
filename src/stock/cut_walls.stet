// Marking a wall as cut, and retiring a cabin once they all are: the work of CUT and RETIRE.
part of stock

// ## Marking

// Records that a wall's veneer has been cut, provided that it has the leaves that were `named`, if
// any were. Doing so again changes nothing.
pub fn Stock.mark_wall_cut(edit self, name: Name, wall: Name, named: LeafList? = none) {
  claim succeeds
    == ((old @cabins).row(name) is some(was)
      and any run in was.runs { run.wall.name == wall }
      and if named is some(meant) {
        was.runs.first_where(run => run.wall.name == wall) is some(run)
          and run.log == meant.log
          and run.numbers == meant.numbers
      })

  claim if fails { identical(self, old self) }

  // That wall is marked, and nothing else changes.
  claim if succeeds and (old @cabins).row(name) is some(was) {
    @cabins.row(name) is some(cabin)
      and cabin.runs == was.runs
      and every run: Run {
        cabin.is_wall_cut(run) == (was.is_wall_cut(run) or run.wall.name == wall)
      }
      and @cabins.differs_only_at(old @cabins, name)
  }

  claim identical(@leaves, old @leaves)

  var cabin = @cabin(name)
  run = cabin.runs[cabin.find_wall(wall)]
  if named is some(meant) and not run.is_on(meant) { fail Rejection(:stale, "wall {wall}") }

  cabin.cut_walls.push_unique(wall)
  @cabins.put(name, cabin)
}

pub fn Stock.check_wall_not_cut(self, name: Name, wall: Name) {
  if @cabins.read(name, cabin => cabin.cut_walls.has(wall)) == true { fail wall_is_cut(wall) }
}

fn wall_is_cut(wall: Name) -> Rejection { Rejection(:in_use, "wall {wall} is cut") }

// ## Retiring

// Forgets a cabin whose walls have all been cut, and removes its leaves from the stock.
pub fn Stock.retire(edit self, name: Name) {
  // The cabin is gone, and so is each of its leaves. Nothing else changes.
  claim succeeds
    == ((old @cabins).row(name) is some(cabin)
      and every run in cabin.runs { cabin.is_wall_cut(run) })
  claim if fails { identical(self, old self) }
  claim if succeeds {
    @cabins.row(name) is none and @cabins.differs_only_at(old @cabins, name)
  }

  claim if succeeds and (old @cabins).row(name) is some(cabin) {
    every key: LeafKey {
      @leaves.row(key) == if cabin.lists(key) { none } else { (old @leaves).row(key) }
    }
  }

  claim identical(@logs, old @logs)

  // It takes no leaf that's free, or is another cabin's.
  claim every key: LeafKey {
    (old self).promise(key)?.cabin == name or @leaves.row(key) == (old @leaves).row(key)
  }

  cabin = @cabin(name)
  check_every_wall_cut(cabin)
  pieces = cabin.pieces()
  for at, piece in pieces {
    invariant every done in pieces[..at] { @leaves.row(done.key) is none }
    invariant every key: LeafKey {
      any done in pieces[..at] { done.key == key } or @leaves.row(key) == (old @leaves).row(key)
    }

    if @promise(piece.key)?.cabin != name { panic("a cabin's leaves are promised to it") }
    @leaves.remove(piece.key)
  }

  @cabins.remove(name)
}

fn check_every_wall_cut(cabin: Cabin) {
  if cabin.runs.first_where(run => not cabin.is_wall_cut(run)) is some(run) {
    fail Rejection(:incomplete, "wall {run.wall.name} is not cut")
  }
}
