// Parses a line into a request. README.md describes the commands.
import ./geometry { Distance, Extent, max_millimeters, Point, Rect }
import ./names { LeafKey, LeafList, LeafNumber, max_leaf_number, Name }
import ./rejection { Rejection }
import ./search { max_offers, Scope }
import ./walls { Panel, Pattern, Wall }

pub type Request =
  | write(WriteRequest)
  | list(Listing)
  | show_cabin(cabin: Name)
  | begin(cabin: Name)
  | amend(cabin: Name)
  | in_draft(DraftRequest)
  | commit
  | abort
  | quit

// The requests that change the stock, and have nothing to do with the connection's draft.
pub type WriteRequest =
  | add_log(log: Name, species: Name)
  | add_leaf(key: LeafKey, length: Extent, width: Extent, flaws: List<Rect>)
  | record_flaw(key: LeafKey, flaw: Rect)
  | remove_log(log: Name)
  | remove_leaf(key: LeafKey)
  | use_spares(cabin: Name, wall: Name)
  | mark_wall_cut(cabin: Name, wall: Name, leaves: LeafList?)
  | release(cabin: Name)
  | retire(cabin: Name)

// The listings that grow with the stock, and so are sent in parts.
pub type Listing = logs | leaves(log: Name) | cabins

// The requests that work on the connection's open draft, and leave it open.
pub type DraftRequest =
  | describe(Wall)
  | drop_wall(wall: Name)
  | fetch(wall: Name, count: Int, scope: Scope)
  | choose(wall: Name, leaves: LeafList, position: Point)
  | set_savepoint(name: Name)
  | roll_back(name: Name)
  | show

pub fn parse(line: [u8]) -> Request {
  text = line.utf8_lossy()
  words = text.words().list()
  match words[..] {
    ["LOG", log, species] => :write(:add_log(parse_name(log), parse_name(species)))
    ["LEAF", log, number, size, ..] => {
      (length, width) = parse_size(size)
      :write(:add_leaf(parse_leaf_key(log, number), length, width, words[4..].map(parse_flaw)))
    }
    ["FLAW", log, number, flaw] =>
      :write(:record_flaw(parse_leaf_key(log, number), parse_flaw(flaw)))
    ["REMOVE", log] => :write(:remove_log(parse_name(log)))
    ["REMOVE", log, number] => :write(:remove_leaf(parse_leaf_key(log, number)))
    ["LOGS"] => :list(:logs)
    ["LEAVES", log] => :list(:leaves(parse_name(log)))
    ["BEGIN", cabin] => :begin(parse_name(cabin))
    ["AMEND", cabin] => :amend(parse_name(cabin))
    ["WALL", name, pattern, trim, skips, spares, _, ..] => :in_draft(:describe(Wall {
      name: parse_name(name),
      pattern: Pattern.from_name(pattern) else fail Rejection(:bad, "a pattern is slip or book"),
      trim: parse_distance(trim),
      skips: parse_number(skips, "the skip limit", 0, walls.max_skips),
      spares: parse_number(spares, "the count of spares", 0, walls.max_spares),
      panels: parse_panels(words[6..]),
    }))
    ["DROP", wall] => :in_draft(:drop_wall(parse_name(wall)))
    ["FETCH", wall, count] => parse_fetch(wall, count, :everywhere)
    ["FETCH", wall, count, "LOG", log] => parse_fetch(wall, count, :log(parse_name(log)))
    ["FETCH", wall, count, "SPECIES", species] =>
      parse_fetch(wall, count, :species(parse_name(species)))
    ["CHOOSE", wall, log, numbers, position] =>
      :in_draft(:choose(parse_name(wall), parse_leaf_list(log, numbers), parse_position(position)))
    ["SAVEPOINT", name] => :in_draft(:set_savepoint(parse_name(name)))
    ["ROLLBACK", name] => :in_draft(:roll_back(parse_name(name)))
    ["DRAFT"] => :in_draft(:show)
    ["COMMIT"] => :commit
    ["ABORT"] => :abort
    ["SPARE", cabin, wall] => :write(:use_spares(parse_name(cabin), parse_name(wall)))
    ["CUT", cabin, wall] => :write(:mark_wall_cut(parse_name(cabin), parse_name(wall), none))
    ["CUT", cabin, wall, log, numbers] =>
      :write(:mark_wall_cut(parse_name(cabin), parse_name(wall), parse_leaf_list(log, numbers)))
    ["RELEASE", cabin] => :write(:release(parse_name(cabin)))
    ["RETIRE", cabin] => :write(:retire(parse_name(cabin)))
    ["CABINS"] => :list(:cabins)
    ["CABIN", cabin] => :show_cabin(parse_name(cabin))
    ["QUIT"] => :quit
    [command, ..] if usage(command) is some(form) => fail Rejection(:bad, "usage: {form}")
    else => fail Rejection(:unknown, "command")
  }
}

table usage(command: Str) -> Str? {
  "LOG"       => "LOG log species"
  "LEAF"      => "LEAF log number size [flaw ...]"
  "FLAW"      => "FLAW log number flaw"
  "REMOVE"    => "REMOVE log [number]"
  "LOGS"      => "LOGS"
  "LEAVES"    => "LEAVES log"
  "BEGIN"     => "BEGIN cabin"
  "AMEND"     => "AMEND cabin"
  "WALL"      => "WALL wall pattern trim skips spares panel ..."
  "DROP"      => "DROP wall"
  "FETCH"     => "FETCH wall count [LOG log | SPECIES species]"
  "CHOOSE"    => "CHOOSE wall log numbers position"
  "SAVEPOINT" => "SAVEPOINT name"
  "ROLLBACK"  => "ROLLBACK name"
  "DRAFT"     => "DRAFT"
  "COMMIT"    => "COMMIT"
  "ABORT"     => "ABORT"
  "SPARE"     => "SPARE cabin wall"
  "CUT"       => "CUT cabin wall [log numbers]"
  "RELEASE"   => "RELEASE cabin"
  "RETIRE"    => "RETIRE cabin"
  "CABINS"    => "CABINS"
  "CABIN"     => "CABIN cabin"
  "QUIT"      => "QUIT"
  else        => none
}

fn parse_fetch(wall: Str, count: Str, scope: Scope) -> Request {
  :in_draft(
    :fetch(parse_name(wall), parse_number(count, "the count of runs", 1, max_offers), scope)
  )
}

fn parse_name(word: Str) -> Name {
  Name.of(word) else fail Rejection(:bad, "a name is 1 to 64 letters, digits, -, _ or .")
}

fn parse_leaf_key(log: Str, number: Str) -> LeafKey { (parse_name(log), parse_leaf_number(number)) }

fn parse_leaf_number(word: Str) -> LeafNumber {
  parse_number(word, "a leaf's number", 1, max_leaf_number)
}

fn parse_leaf_list(log: Str, numbers: Str) -> LeafList {
  LeafList { log: parse_name(log), numbers: numbers.split(',').map(parse_leaf_number) }
}

fn parse_number(word: Str, meaning: Str, low: Int, high: Int) -> Int {
  claim if succeeds { low <= result <= high }

  if word.parse_digits(10) is some(number) and low <= number <= high { return number }
  fail Rejection(:bad, "{meaning} is a whole number from {low} to {high}")
}

// ## Measurements

fn parse_distance(word: Str) -> Distance { parse_number(word, "a distance", 0, max_millimeters) }
fn parse_extent(word: Str) -> Extent { parse_number(word, "a length or width", 1, max_millimeters) }

fn parse_size(word: Str) -> (Extent, Extent) {
  (length, some(width)) = word.cut('x') else fail Rejection(:bad, "a size is LENGTHxWIDTH")
  (parse_extent(length), parse_extent(width))
}

fn parse_position(word: Str) -> Point {
  (along, some(across)) = word.cut(',') else fail Rejection(:bad, "a position is ALONG,ACROSS")
  Point { along: parse_distance(along), across: parse_distance(across) }
}

fn parse_flaw(word: Str) -> Rect {
  (size, some(position)) =
    word.cut('@') else fail Rejection(:bad, "a flaw is LENGTHxWIDTH@ALONG,ACROSS")
  (length, width) = parse_size(size)
  Point { along, across } = parse_position(position)
  Rect { along, across, length, width }
}

fn parse_panels(words: [Str]) -> List<Panel> {
  if words.size > walls.max_panels {
    fail Rejection(:bad, "a wall has at most {walls.max_panels} panels")
  }

  words.map(parse_panel)
}

fn parse_panel(word: Str) -> Panel {
  (size, rise) = word.cut('+')
  (length, width) = parse_size(size)
  Panel { length, width, rise: parse_distance(rise else "0") }
}
