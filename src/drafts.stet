// The cabin that one connection is planning. A draft is private to its connection, holds no leaves
// and isn't saved.
import ./names { Name }
import ./rejection { Rejection }
import ./walls { Wall }

const max_walls = 64

pub data PlannedWall { wall: Wall }

pub type Draft {
  pub readonly cabin: Name,
  pub readonly plan: List<PlannedWall> = [],  // in the order that they were described
}

pub fn Draft.new(cabin: Name) -> Draft { Draft { cabin } }

// ## Walls

// Adds a wall, or replaces the one that has its name.
pub fn Draft.describe(edit self, wall: Wall) {
  if @plan.find_where(planned => planned.wall.name == wall.name) is some(at) {
    @plan[at] = PlannedWall { wall }
    return
  }

  if @plan.size >= max_walls { fail Rejection(:full, "the cabin has {max_walls} walls") }
  @plan.push(PlannedWall { wall })
}

pub fn Draft.drop_wall(edit self, name: Name) { _ = @plan.remove(@find_wall(name)) }

fn Draft.find_wall(self, name: Name) -> Size {
  @plan.find_where(planned => planned.wall.name == name)
    else fail Rejection(:missing, "wall {name}")
}
