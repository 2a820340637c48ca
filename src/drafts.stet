// The cabin that one connection is planning. A draft is private to its connection, holds no leaves
// and isn't saved.
import ./cabins { Cabin }
import ./geometry { Point }
import ./names { leaf_name, LeafKey, LeafList, Name }
import ./rejection { Rejection }
import ./runs { Run }
import ./stock { Stock }
import ./walls { Wall }

const max_walls = 64
const max_savepoints = 32

pub type PlannedWall = open(Wall) | chosen(Run)

pub fn PlannedWall.wall(self) -> read Wall {
  match self {
    :open(wall) => wall
    :chosen(run) => run.wall
  }
}

data Savepoint { name: Name, plan: List<PlannedWall> }

pub type Draft {
  pub readonly cabin: Name,
  // in an amendment, the cabin's walls as AMEND found them
  pub readonly original: List<Run>? = none,
  pub readonly plan: List<PlannedWall> = [],  // in the order that they were described
  savepoints: List<Savepoint> = [],           // oldest first
}
  // A name means one savepoint, and nothing that's done to the walls disturbs it.
  claim every j, point in @savepoints {
    every earlier in @savepoints[..j] { earlier.name != point.name }
  }
  claim @savepoints.size <= max_savepoints
  claim every method except [set_savepoint, roll_back] { @savepoints == old @savepoints }

  // Nothing that's done to an amendment changes its original walls.
  claim every method { @cabin == old @cabin and @original == old @original }

pub fn Draft.new(cabin: Name) -> Draft { Draft { cabin } }

pub fn Draft.amending(cabin: Name, runs: List<Run>) -> Draft {
  claim result.cabin == cabin and result.original == runs and result.savepoints.is_empty()
  claim result.plan.size == runs.size and every i, run in runs { result.plan[i] == :chosen(run) }

  Draft { cabin, original: runs, plan: runs.map(run => PlannedWall.chosen(run)) }
}

// ## Walls

// Fails if this is an amendment, and its cabin's wall of that name has been cut by now. COMMIT
// would refuse any change to that wall, so the joiner is told at once. This comes before the other
// checks, since the wall may have been cut after it was dropped from the draft.
fn Draft.check_may_change(self, stock: Stock, wall: Name) {
  if @original is not none { stock.check_wall_not_cut(@cabin, wall) }
}

// Adds a wall, or replaces the one that has its name and forgets its choice.
pub fn Draft.describe(edit self, stock: Stock, wall: Wall) {
  @check_may_change(stock, wall.name)
  if @plan.find_where(planned => planned.wall().name == wall.name) is some(at) {
    @plan[at] = :open(wall)
    return
  }

  if @plan.size >= max_walls { fail Rejection(:full, "the cabin has {max_walls} walls") }
  @plan.push(:open(wall))
}

pub fn Draft.drop_wall(edit self, stock: Stock, name: Name) {
  @check_may_change(stock, name)
  _ = @plan.remove(@find_wall(name))
}

pub fn Draft.wall(self, name: Name) -> Wall { @plan[@find_wall(name)].wall() }

fn Draft.find_wall(self, name: Name) -> Size {
  @plan.find_where(planned => planned.wall().name == name)
    else fail Rejection(:missing, "wall {name}")
}

// ## Choices

// Chooses a run for its wall, in place of any earlier choice.
pub fn Draft.choose(edit self, stock: Stock, name: Name, leaves: LeafList, position: Point) {
  // Only that wall changes, and a choice that's refused changes nothing.
  claim if fails { @plan == old @plan }
  claim if succeeds {
    any at, planned in old @plan {
      planned.wall().name == name
        and Run(planned.wall(), leaves, position) returns run
        and @plan == (old @plan).with_item_at(at, :chosen(run))
    }
  }

  @check_may_change(stock, name)
  at = @find_wall(name)
  run = Run(@plan[at].wall(), leaves, position)
  others = @leaves_of_other_walls(name)
  for number in run.numbers {
    key = (run.log, number)
    if others.get(key) is some(wall) {
      fail Rejection(:chosen, "{leaf_name(key)} is on wall {wall}")
    }
  }

  stock.check_run(run, @reusable_leaves(stock))
  @plan[at] = :chosen(run)
}

// Returns the promised leaves that count as free in this draft alone.
pub fn Draft.reusable_leaves(self, stock: Stock) -> Set<LeafKey> {
  claim every key: LeafKey {
    result.has(key) == (@original is not none and stock.is_on_uncut_wall(@cabin, key))
  }

  if @original is none { Set() } else { stock.leaves_of_uncut_walls(@cabin) }
}

// Returns the leaves that this wall can't have, each with the wall that has chosen it.
pub fn Draft.leaves_of_other_walls(self, name: Name) -> Map<LeafKey, Name> {
  // FETCH leaves out just these, so a mistake here would hide runs or offer bad ones.
  claim every key: LeafKey {
    result.has(key) == any planned in @plan {
      planned is :chosen(run)
        and run.wall.name != name
        and run.log == key.0
        and run.numbers.has(key.1)
    }
  }

  var others = Map<LeafKey, Name>()
  for planned in @plan {
    if planned is :chosen(run) and run.wall.name != name {
      for number in run.numbers { others[(run.log, number)] = run.wall.name }
    }
  }

  others
}

// ## Savepoints

// Remembers the plan under that name, in place of any savepoint that had it.
pub fn Draft.set_savepoint(edit self, name: Name) {
  claim @plan == old @plan
  claim succeeds == ((old @savepoints).count(point => point.name != name) < 32)
  claim if fails { @savepoints == old @savepoints }
  claim if succeeds {
    @savepoints
      == (old @savepoints).filter(point => point.name != name) + [Savepoint { name, plan: @plan }]
  }

  @savepoints.retain(point => point.name != name)
  if @savepoints.size >= max_savepoints {
    fail Rejection(:full, "the draft has {max_savepoints} savepoints")
  }

  @savepoints.push(Savepoint { name, plan: @plan })
}

// Goes back to a savepoint. It can be used again, but those that came after it are forgotten.
pub fn Draft.roll_back(edit self, name: Name) {
  claim succeeds == (old @savepoints).any(point => point.name == name)
  claim if succeeds { (old @savepoints).has(Savepoint { name, plan: @plan }) }
  claim if succeeds {
    @savepoints.is_prefix_of(old @savepoints) and @savepoints.last()?.name == name
  }

  claim if fails { @plan == old @plan and @savepoints == old @savepoints }

  at = @savepoints.find_where(point => point.name == name)
    else fail Rejection(:missing, "savepoint {name}")
  @plan = @savepoints[at].plan
  @savepoints.truncate(at + 1)
}

// ## Committing

pub fn Draft.finished_cabin(self) -> Cabin {
  // No wall is left out.
  claim succeeds == (@plan.size > 0 and every planned in @plan { planned is :chosen(_) })
  claim if succeeds {
    result.runs.size == @plan.size and every i, run in result.runs { @plan[i] == :chosen(run) }
  }

  if @plan.is_empty() { fail Rejection(:incomplete, "the cabin has no walls") }
  runs = @plan.map(planned => match planned {
    :open(wall) => fail Rejection(:incomplete, "wall {wall.name} has no leaves")
    :chosen(run) => run
  })

  Cabin { runs }
}
