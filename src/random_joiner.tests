// Draws a joiner's next command. Most make sense for the state that the model is in, so that
// sessions get as far as committing, and all use a few names and leaves, so that joiners collide.
import random { Rng }
import ./geometry { Rect }
import ./names { LeafList, LeafNumber, Name }
import ./search_model { max_side, ModelLeaf }
import ./server_model { Choice, choice_of, Command, logs, Model, ModelDraft }
import ./walls { Panel, Pattern, Wall }

pub const leaves_per_log = 6
pub const cabin_names: List<Name> = ["aft", "fore", "galley", "saloon"]
const wall_names: List<Name> = ["port", "bow"]
const savepoint_names: List<Name> = ["x", "y", "z"]

fn pick(edit rng: Rng, among: [Name]) -> Name { among[rng.below(among.size)] }
fn random_number(edit rng: Rng) -> LeafNumber { rng.between(1, leaves_per_log) }

// It may lie past a leaf's edge.
fn random_flaw(edit rng: Rng) -> Rect {
  Rect {
    along: rng.below(7),
    across: rng.below(7),
    length: rng.between(1, 2),
    width: rng.between(1, 2),
  }
}

pub fn random_leaf(edit rng: Rng, log: Name, number: LeafNumber) -> ModelLeaf {
  ModelLeaf {
    log,
    number,
    length: rng.between(max_side - 2, max_side),
    width: rng.between(max_side - 2, max_side),
    flaws: List.filled_by(rng.below(3), _ => random_flaw(edit rng)),
  }
}

pub fn random_wall(edit rng: Rng) -> Wall {
  Wall {
    name: pick(edit rng, wall_names),
    pattern: Pattern.all[rng.below(2)],
    trim: if rng.chance(0.3) { 1 } else { 0 },
    skips: rng.between(0, 2),
    spares: if rng.chance(0.3) { 1 } else { 0 },
    panels: List.filled_by(rng.between(1, 3), _ => Panel {
      length: rng.between(2, 4),
      width: rng.between(2, 4),
      rise: rng.between(0, 1),
    }),
  }
}

fn random_choice(edit rng: Rng, size: Int) -> Choice {
  first = random_number(edit rng)
  numbers = List.filled_by(size, i => LeafNumber(first + i + if rng.chance(0.2) { 1 } else { 0 }))
  leaves = LeafList { log: pick(edit rng, logs), numbers }
  Choice { leaves, along: rng.below(6), across: rng.below(6) }
}

pub fn next_command(edit rng: Rng, model: Model, joiner: Str) -> Command {
  if rng.chance(0.35) { return any_command(edit rng) }
  if rng.chance(0.05) and flaw_near_promised_cut(edit rng, model) is some(command) {
    return command
  }

  if rng.chance(0.06) and upset_a_draft(edit rng, model) is some(command) { return command }

  if rng.chance(0.04) and use_committed_spares(edit rng, model) is some(command) { return command }

  if rng.chance(0.05) and finish_cabin(edit rng, model) is some(command) { return command }

  if rng.chance(0.04) and cut_wall_naming_leaves(edit rng, model) is some(command) {
    return command
  }

  // Otherwise RETIRE would leave too few leaves for most walls.
  if model.leaves.size < 9 and rng.chance(0.3) {
    log = pick(edit rng, logs)
    number = random_number(edit rng)
    return :add_leaf(random_leaf(edit rng, log, number))
  }

  draft = model.drafts.get(joiner) else return open_draft(edit rng, model)
  if draft.walls.is_empty() { return :describe(random_wall(edit rng)) }

  unchosen = draft.walls.find_where(it => it.choice is none)
  at = unchosen else rng.below(draft.walls.size)
  match rng.below(10) {
    0 | 1 => :set_savepoint(pick(edit rng, savepoint_names))
    2 if rng.choice(draft.savepoints) is some((name, _)) => :roll_back(name)
    3 => :fetch(draft.walls[at].wall.name, rng.between(1, 6))
    4
      if draft.original is some(original)
        and original.first_where(it => not draft.walls.has(it)) is some(changed) =>
          :mark_wall_cut(draft.cabin, changed.wall.name, none)
    4 | 5 | 6 if unchosen is none => :commit
    7 if draft.original == draft.walls => :describe(random_wall(edit rng))
    8 if model.cut_walls.has((draft.cabin, draft.walls[at].wall.name)) =>
      :drop_wall(draft.walls[at].wall.name)
    else => next_choice(edit rng, model, draft, at)
  }
}

fn open_draft(edit rng: Rng, model: Model) -> Command {
  cabin = pick(edit rng, cabin_names)
  chance_of_amending = if model.cabins.has(cabin) { 0.8 } else { 0.1 }
  if rng.chance(chance_of_amending) { :amend(cabin) } else { :begin(cabin) }
}

// It's at the cut's corner, so it may overlap the cut, share an edge with it or miss it.
pub fn flaw_near_promised_cut(edit rng: Rng, model: Model) -> Command? {
  promised = model.leaves.filter(it => model.promise(it.log, it.number) is not none)
  leaf = try rng.choice(promised)
  (_, cut) = try model.promise(leaf.log, leaf.number)
  along = cut.along + cut.length + rng.between(-2, 1)
  across = cut.across + cut.width + rng.between(-2, 0)
  :record_flaw(leaf.log, leaf.number, Rect { along, across, length: 1, width: 1 })
}

fn use_committed_spares(edit rng: Rng, model: Model) -> Command? {
  cabins = model.cabins.entry_list()
  cabin = try rng.choice(cabins)
  planned = try rng.choice(cabin.value)
  :use_spares(cabin.key, planned.wall.name)
}

// Cuts another wall of a cabin that has a cut one, or else retires it, which may be too soon.
fn finish_cabin(edit rng: Rng, model: Model) -> Command? {
  (cabin, _) = try rng.choice(model.cut_walls)
  planned_walls = try model.cabins.get(cabin)
  planned = try rng.choice(planned_walls)
  if model.cut_walls.has((cabin, planned.wall.name)) { return :retire(cabin) }
  :mark_wall_cut(cabin, planned.wall.name, none)
}

// Names the leaves that a wall has in a cabin or a draft, or had at AMEND. They may be miscopied.
fn cut_wall_naming_leaves(edit rng: Rng, model: Model) -> Command? {
  var lists = model.cabins.map((cabin, planned_walls) => (cabin, planned_walls))
  for _, draft in model.drafts {
    lists.push((draft.cabin, draft.walls))
    if draft.original is some(original) { lists.push((draft.cabin, original)) }
  }

  (cabin, planned_walls) = try rng.choice(lists)
  planned = try rng.choice(planned_walls)
  var leaves = copy try planned.choice?.leaves
  match rng.below(8) {
    0 => leaves.log = pick(edit rng, logs)
    1 => rng.shuffle(edit leaves.numbers)
    2 => leaves.numbers.push(random_number(edit rng))
    3 if leaves.numbers.size > 1 => _ = leaves.numbers.pop()
    else => {}
  }

  :mark_wall_cut(cabin, planned.wall.name, leaves)
}

// Cuts a wall of an open draft, or removes or flaws a leaf that it has chosen.
fn upset_a_draft(edit rng: Rng, model: Model) -> Command? {
  drafts = model.drafts.values()
  draft = try rng.choice(drafts)
  planned = try rng.choice(draft.walls)
  Choice { leaves: LeafList { log, numbers }, along, across } = try planned.choice
  match rng.below(4) {
    0 => :remove_leaf(log, numbers[0])
    1 => :record_flaw(log, numbers[0], Rect { along, across, length: 2, width: 2 })
    else => :mark_wall_cut(draft.cabin, planned.wall.name, none)
  }
}

fn next_choice(edit rng: Rng, model: Model, draft: ModelDraft, at: Size) -> Command {
  wall = draft.walls[at].wall
  if rng.chance(0.3) {
    return :choose(wall.name, random_choice(edit rng, wall.panels.size + wall.spares))
  }

  runs = model.runs_for(draft, at)
  (run, numbers) = rng.choice(runs) else return :release(pick(edit rng, cabin_names))
  :choose(wall.name, choice_of(run, numbers))
}

// One that's drawn without looking at the state.
fn any_command(edit rng: Rng) -> Command {
  log = pick(edit rng, logs)
  number = random_number(edit rng)
  cabin = pick(edit rng, cabin_names)
  wall = pick(edit rng, wall_names)
  match rng.below(30) {
    0..=2 => :add_leaf(random_leaf(edit rng, log, number))
    3..=6 => :record_flaw(log, number, random_flaw(edit rng))
    7 => :remove_leaf(log, number)
    8 => :list_leaves(log)
    9 => :begin(cabin)
    10..=12 => :describe(random_wall(edit rng))
    13 => :drop_wall(wall)
    14 => :fetch(wall, 100)
    15 => :choose(wall, random_choice(edit rng, 2))
    16 => :set_savepoint(pick(edit rng, savepoint_names))
    17 => :roll_back(pick(edit rng, savepoint_names))
    18 => :show_draft
    19 => :commit
    20 => :abort
    21 | 22 => :release(cabin)
    23 => :retire(cabin)
    24 => :list_cabins
    25 | 26 => :mark_wall_cut(cabin, wall, none)
    27 => :amend(cabin)
    28 => :use_spares(cabin, wall)
    else => :show_cabin(cabin)
  }
}
