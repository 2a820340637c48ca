// A plain model of the whole server, written from README.md and NOTES.md. It calls none of the
// server's code, and keeps no promises: a leaf is promised if a committed cabin lists it.
import ./geometry { Rect }
import ./names { LeafList, LeafNumber, Name }
import ./rejection { Reason }
import ./search_model {
  best_of_each_start, model_cuts, model_fits, model_runs, ModelLeaf, ModelRun,
}
import ./walls { Wall }

pub data Choice { leaves: LeafList, along: Int, across: Int }

pub type Command =
  | add_leaf(ModelLeaf)
  | record_flaw(log: Name, number: LeafNumber, flaw: Rect)
  | remove_leaf(log: Name, number: LeafNumber)
  | list_leaves(log: Name)
  | begin(cabin: Name)
  | amend(cabin: Name)
  | describe(Wall)
  | drop_wall(wall: Name)
  | fetch(wall: Name, count: Int)
  | choose(wall: Name, choice: Choice)
  | set_savepoint(name: Name)
  | roll_back(name: Name)
  | show_draft
  | commit
  | abort
  | use_spares(cabin: Name, wall: Name)
  | mark_wall_cut(cabin: Name, wall: Name, leaves: LeafList?)
  | release(cabin: Name)
  | retire(cabin: Name)
  | list_cabins
  | show_cabin(cabin: Name)

pub fn Command.line(self) -> Text {
  match self {
    :add_leaf(leaf) => "LEAF {leaf.log} {leaf_words(leaf)}"
    :record_flaw(log, number, flaw) => "FLAW {log} {number} {rect_word(flaw)}"
    :remove_leaf(log, number) => "REMOVE {log} {number}"
    :list_leaves(log) => "LEAVES {log}"
    :begin(cabin) => "BEGIN {cabin}"
    :amend(cabin) => "AMEND {cabin}"
    :describe(wall) => "WALL {wall_words(wall)}"
    :drop_wall(wall) => "DROP {wall}"
    :fetch(wall, count) => "FETCH {wall} {count}"
    :choose(wall, choice) => "CHOOSE {wall} {choice_words(choice)}"
    :set_savepoint(name) => "SAVEPOINT {name}"
    :roll_back(name) => "ROLLBACK {name}"
    :show_draft => "DRAFT"
    :commit => "COMMIT"
    :abort => "ABORT"
    :use_spares(cabin, wall) => "SPARE {cabin} {wall}"
    :mark_wall_cut(cabin, wall, none) => "CUT {cabin} {wall}"
    :mark_wall_cut(cabin, wall, some(leaves)) => "CUT {cabin} {wall} {leaves_words(leaves)}"
    :release(cabin) => "RELEASE {cabin}"
    :retire(cabin) => "RETIRE {cabin}"
    :list_cabins => "CABINS"
    :show_cabin(cabin) => "CABIN {cabin}"
  }
}

pub data ModelWall { wall: Wall, choice: Choice? = none }

pub data ModelDraft {
  cabin: Name,
  walls: List<ModelWall> = [],
  savepoints: List<(Name, List<ModelWall>)> = [],
  original: List<ModelWall>? = none,  // the cabin's walls as AMEND found them
}

// The server is taken to have just these logs.
pub const logs: List<Name> = ["a", "b"]

pub data Model {
  leaves: List<ModelLeaf> = [],
  cabins: Map<Name, List<ModelWall>> = Map(),
  cut_walls: List<(Name, Name)> = [],     // each a cabin and a wall
  drafts: Map<Text, ModelDraft> = Map(),  // by joiner
}

// Runs the command, and returns whether the server may give that reply. Of a rejection, only the
// reason is compared.
pub fn Model.allows(edit self, joiner: Str, command: Command, reply: Str) -> Bool {
  if command is :fetch(wall, count) and @drafts.get(joiner) is some(draft) {
    at = find_wall(draft, wall) catch reason { return is_rejection(reply, reason) }
    return are_best_offers(reply, @runs_for(draft, at), count)
  }

  expected = @run(joiner, command) catch reason { return is_rejection(reply, reason) }
  reply == expected
}

// Runs the command, whatever its reply would be.
pub fn Model.apply(edit self, joiner: Str, command: Command) { _ = @allows(joiner, command, "") }

fn is_rejection(reply: Str, reason: Reason) -> Bool { reply.starts_with("ERR {reason.name} ") }

fn Model.run(edit self, joiner: Str, command: Command) -> Text {
  match command {
    :add_leaf(leaf) => {
      if @leaves.any(it => it.log == leaf.log and it.number == leaf.number) { fail Reason.exists }
      var added = ModelLeaf { ..leaf, flaws: [] }
      for flaw in leaf.flaws { add_flaw(edit added, flaw) }

      @leaves.push(added)
      @leaves.sort_by(it => it.number)
    }
    :record_flaw(log, number, flaw) => {
      at = @find_leaf(log, number)
      var leaf = @leaves[at]
      add_flaw(edit leaf, flaw)
      @leaves[at] = leaf
      if @promise(log, number) is some((cabin, cut))
          and not is_sound(ModelLeaf { ..leaf, flaws: [flaw] }, cut) {
        return listing(["spoiled {cabin}"])
      }
    }
    :remove_leaf(log, number) => {
      if @promise(log, number) is not none { fail Reason.promised }
      _ = @leaves.remove(@find_leaf(log, number))
    }
    :list_leaves(log) => return listing(@leaves.filter(it => it.log == log).map(leaf => {
      promise = @promise(log, leaf.number).map(((cabin, _)) => " promised {cabin}")
      leaf_words(leaf) + (promise else "")
    }))
    :begin(cabin) => {
      if @drafts.has(joiner) { fail Reason.session }
      if @cabins.has(cabin) { fail Reason.exists }
      @drafts[joiner] = ModelDraft { cabin }
    }
    :amend(cabin) => {
      if @drafts.has(joiner) { fail Reason.session }
      original = @cabins.get(cabin) else fail Reason.missing
      @drafts[joiner] = ModelDraft { cabin, walls: original, original }
    }
    :commit => {
      draft = copy @drafts.get(joiner) else fail Reason.session
      if draft.walls.is_empty() or draft.walls.any(it => it.choice is none) {
        fail Reason.incomplete
      }

      if draft.original is none and @cabins.has(draft.cabin) { fail Reason.exists }
      if draft.original != @cabins.get(draft.cabin) { fail Reason.stale }
      committed = draft.original else []
      for planned in committed {
        if not draft.walls.has(planned) { @check_wall_not_cut(draft, planned.wall.name) }
      }

      for planned in draft.walls {
        if not committed.has(planned) { @check_cuts(draft, planned) }
      }

      @cabins[draft.cabin] = draft.walls
      _ = @drafts.swap_remove(joiner)
    }
    :abort => _ = @drafts.swap_remove(joiner) else fail Reason.session
    :use_spares(cabin, wall) => return @use_spares(cabin, wall)
    :mark_wall_cut(cabin, wall, leaves) => {
      planned_walls = @cabins.get(cabin) else fail Reason.missing
      planned = planned_walls.first_where(it => it.wall.name == wall) else fail Reason.missing
      if leaves is not none and leaves != planned.choice?.leaves { fail Reason.stale }
      @cut_walls.push_unique((cabin, wall))
    }
    :release(cabin) => {
      if @cut_walls.any(it => it.0 == cabin) { fail Reason.in_use }
      _ = @cabins.swap_remove(cabin) else fail Reason.missing
    }
    :retire(cabin) => {
      planned_walls = copy @cabins.get(cabin) else fail Reason.missing
      if planned_walls.any(it => not @cut_walls.has((cabin, it.wall.name))) {
        fail Reason.incomplete
      }

      _ = @cabins.swap_remove(cabin)
      @cut_walls.retain(it => it.0 != cabin)
      for cut in planned_walls.flat_map(it => it.cuts()) {
        _ = @leaves.remove(@find_leaf(cut.log, cut.number))
      }
    }
    :list_cabins => return listing(@cabins.keys().sorted().map(name => {
      planned_walls = @cabins.get(name) else panic("it's one of the keys")
      count = planned_walls.flat_map(it => it.cuts()).count(cut => @is_flawed(cut))
      if count > 0 { "{name} spoiled {count}" } else { "{name}" }
    }))
    :show_cabin(cabin) => return cutting_list(
      @cabins.get(cabin) else fail Reason.missing,
      wall => @cut_walls.has((cabin, wall)),
      cut => @is_flawed(cut),
    )
    :show_draft => return cutting_list(
      @drafts.get(joiner)?.walls else fail Reason.session,
      _ => false,
      _ => false,
    )
    else => @drafts[joiner] = @edited(@drafts.get(joiner) else fail Reason.session, command)
  }

  "OK"
}

fn Model.use_spares(edit self, cabin: Name, wall: Name) -> Text {
  var planned_walls = copy @cabins.get(cabin) else fail Reason.missing
  at = planned_walls.find_where(it => it.wall.name == wall) else fail Reason.missing
  is_wall_cut = @cut_walls.has((cabin, wall))
  edit planned = planned_walls[at]
  spoiled = planned.cuts().filter(cut => @is_flawed(cut)).map(cut => cut.number)
  if not spoiled.is_empty() {
    if spoiled.size > planned.wall.spares { fail Reason.sequence }
    if is_wall_cut { fail Reason.in_use }
    planned.wall.spares -= spoiled.size
    edit choice = planned.choice else panic("a committed wall has its leaves")
    choice.leaves.numbers.retain(number => not spoiled.has(number))
    if not is_in_sequence(choice.leaves.numbers, planned.wall) { fail Reason.sequence }
    for cut in planned.cuts() { @check_clear(cut) }
  }

  reply = cutting_list([planned], _ => is_wall_cut, cut => @is_flawed(cut))
  @cabins[cabin] = planned_walls
  reply
}

fn Model.edited(self, before: ModelDraft, command: Command) -> ModelDraft {
  var draft = copy before
  match command {
    :describe(wall) => {
      @check_wall_not_cut(draft, wall.name)
      match draft.walls.find_where(it => it.wall.name == wall.name) {
        some(at) => draft.walls[at] = ModelWall { wall }
        none => draft.walls.push(ModelWall { wall })
      }
    }
    :drop_wall(wall) => {
      @check_wall_not_cut(draft, wall)
      _ = draft.walls.remove(find_wall(draft, wall))
    }
    :choose(wall, choice) => {
      @check_wall_not_cut(draft, wall)
      at = find_wall(draft, wall)
      if not is_in_sequence(choice.leaves.numbers, draft.walls[at].wall) { fail Reason.sequence }
      if choice.leaves.numbers.any(it => is_on_other_wall(draft, at, choice.leaves.log, it)) {
        fail Reason.chosen
      }

      draft.walls[at].choice = choice
      @check_cuts(draft, draft.walls[at])
    }
    :set_savepoint(name) =>
      draft.savepoints = draft.savepoints.filter(it => it.0 != name) + [(name, draft.walls)]
    :roll_back(name) => {
      while (draft.savepoints.last() else fail Reason.missing).0 != name {
        _ = draft.savepoints.pop()
      }

      draft.walls = draft.savepoints[draft.savepoints.size - 1].1
    }
    else => panic("that command doesn't edit a draft")
  }

  draft
}

// ## Leaves and cuts

fn Model.find_leaf(self, log: Name, number: LeafNumber) -> Size {
  @leaves.find_where(it => it.log == log and it.number == number) else fail Reason.missing
}

fn is_sound(leaf: ModelLeaf, cut: Rect) -> Bool { model_fits([leaf], [cut], 0, 0) }

fn is_inside(leaf: ModelLeaf, rect: Rect) -> Bool {
  is_sound(ModelLeaf { ..leaf, flaws: [] }, rect)
}

fn add_flaw(edit leaf: ModelLeaf, flaw: Rect) {
  if not is_inside(leaf, flaw) { fail Reason.outside }
  leaf.flaws.push_unique(flaw)
}

data ModelCut { log: Name, number: LeafNumber, rect: Rect }

fn ModelWall.cuts(self) -> List<ModelCut> {
  choice = @choice else return []
  rects = model_cuts(@wall)
    .map(it => Rect { ..it, along: it.along + choice.along, across: it.across + choice.across })
  List.filled_by(rects.size, i => ModelCut {
    log: choice.leaves.log,
    number: choice.leaves.numbers[i],
    rect: rects[i],
  })
}

// Returns the cabin that has the leaf, and its cut.
pub fn Model.promise(self, log: Name, number: LeafNumber) -> (Name, Rect)? {
  for cabin, planned_walls in @cabins {
    for cut in planned_walls.flat_map(it => it.cuts()) {
      if cut.log == log and cut.number == number { return (cabin, cut.rect) }
    }
  }

  none
}

fn Model.is_flawed(self, cut: ModelCut) -> Bool {
  not is_sound(@leaves[@find_leaf(cut.log, cut.number)], cut.rect)
}

// Whether a cabin keeps that leaf from the draft.
fn Model.is_taken(self, draft: ModelDraft, log: Name, number: LeafNumber) -> Bool {
  @cabins.any((cabin, planned_walls) => planned_walls.any(planned => {
    is_own = draft.original is not none and cabin == draft.cabin
    planned.cuts().any(cut => cut.log == log and cut.number == number)
      and (not is_own or @cut_walls.has((cabin, planned.wall.name)))
  }))
}

fn Model.check_cuts(self, draft: ModelDraft, planned: ModelWall) {
  for cut in planned.cuts() {
    if @is_taken(draft, cut.log, cut.number) { fail Reason.promised }
    @check_clear(cut)
  }
}

fn Model.check_clear(self, cut: ModelCut) {
  leaf = @leaves[@find_leaf(cut.log, cut.number)]
  if not is_inside(leaf, cut.rect) { fail Reason.outside }
  if not is_sound(leaf, cut.rect) { fail Reason.flawed }
}

// ## Walls and runs

fn find_wall(draft: ModelDraft, name: Name) -> Size {
  draft.walls.find_where(it => it.wall.name == name) else fail Reason.missing
}

fn Model.check_wall_not_cut(self, draft: ModelDraft, wall: Name) {
  if draft.original is not none and @cut_walls.has((draft.cabin, wall)) { fail Reason.in_use }
}

fn is_in_sequence(numbers: [LeafNumber], wall: Wall) -> Bool {
  gaps = List.filled_by(numbers.size - 1, i => numbers[i + 1] - numbers[i] - 1)
  numbers.size == wall.panels.size + wall.spares
    and gaps.all(gap => gap >= 0)
    and gaps.sum() <= wall.skips
}

fn is_on_other_wall(draft: ModelDraft, wall: Size, log: Name, number: LeafNumber) -> Bool {
  others = draft.walls[..wall] + draft.walls[wall + 1..]
  others.any(
    it => it.choice is some(choice)
      and choice.leaves.log == log
      and choice.leaves.numbers.has(number)
  )
}

// Returns every run that would do for one of the draft's walls.
pub fn Model.runs_for(self, draft: ModelDraft, wall: Size) -> List<(ModelRun, List<LeafNumber>)> {
  logs.flat_map(log => {
    free = @leaves.filter(
      it => it.log == log
        and not @is_taken(draft, log, it.number)
        and not is_on_other_wall(draft, wall, log, it.number)
    )
    model_runs(free, draft.walls[wall].wall)
  })
}

pub fn choice_of(run: ModelRun, numbers: List<LeafNumber>) -> Choice {
  Choice { leaves: LeafList { log: run.log, numbers }, along: run.along, across: run.across }
}

// Two sets of leaves may tie in every way, and then either will do.
fn are_best_offers(reply: Str, runs: [(ModelRun, List<LeafNumber>)], count: Int) -> Bool {
  best = best_of_each_start(runs.map(it => it.0))
  size = min(best.size, count)
  lines = reply.lines()
  lines.size == size + 1 and lines[0] == "OK {size}" and every i in 0..size {
    runs.any(
      ((run, numbers)) => run == best[i]
        and lines[i + 1]
          == "{choice_words(choice_of(run, numbers))} waste {run.waste} skipped {run.skipped}"
    )
  }
}

// ## Words

fn rect_word(rect: Rect) -> Text { "{rect.length}x{rect.width}@{rect.along},{rect.across}" }

fn leaf_words(leaf: ModelLeaf) -> Text {
  "{leaf.number} {leaf.length}x{leaf.width}{leaf.flaws.map(flaw => " {rect_word(flaw)}").join("")}"
}

fn wall_words(wall: Wall) -> Text {
  panels =
    wall.panels.map(it => "{it.length}x{it.width}{if it.rise > 0 { "+{it.rise}" } else { "" }}")
  "{wall.name} {wall.pattern.name} {wall.trim} {wall.skips} {wall.spares} {panels.join(" ")}"
}

fn choice_words(choice: Choice) -> Text {
  "{leaves_words(choice.leaves)} {choice.along},{choice.across}"
}

fn leaves_words(leaves: LeafList) -> Text {
  "{leaves.log} {leaves.numbers.map(it => "{it}").join(",")}"
}

fn cutting_list(
  planned_walls: [ModelWall],
  is_wall_cut: fn(Name) -> Bool,
  is_spoiled: fn(ModelCut) -> Bool fails Reason,
) -> Text {
  var lines = List<Text>()
  for planned in planned_walls {
    heading = if is_wall_cut(planned.wall.name) { "cut wall" } else { "wall" }
    lines.push("{heading} {wall_words(planned.wall)}")
    var is_turned = false
    for at, cut in planned.cuts() {
      place = "{cut.log} {cut.number} {rect_word(cut.rect)}"
      line = if at >= planned.wall.panels.size {
        "spare {place}"
      } else if is_turned {
        "panel {place} turned"
      } else {
        "panel {place}"
      }

      lines.push(if is_spoiled(cut) { "spoiled {line}" } else { line })
      if planned.wall.pattern is :book { is_turned = not is_turned }
    }
  }

  listing(lines)
}

fn listing(lines: [Text]) -> Text { "OK {lines.size}{lines.map(line => "\n{line}").join("")}" }
