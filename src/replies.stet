// Writes the replies. One that's returned as a Text doesn't have its last line's ending.
import ./cabins { Cabin }
import ./drafts { Draft }
import ./geometry { Rect }
import ./leaves { Leaf }
import ./names { LeafKey, LeafNumber, Name }
import ./protocol { Listing }
import ./rejection { Rejection }
import ./runs { Run }
import ./search { Offer }
import ./stock { Stock }
import ./walls { Panel, Wall }

pub fn rejected(rejection: Rejection) -> Text { "ERR {rejection.reason.name} {rejection.detail}" }

pub fn flaw_recorded(spoiled_cabin: Name?) -> Text {
  if spoiled_cabin is some(cabin) { listing(["spoiled {cabin}"]) } else { "OK" }
}

pub fn show_cabin(stock: Stock, name: Name) -> Text {
  cabin = stock.cabin(name)
  listing(cabin.runs.flat_map(run => committed_lines(stock, cabin, run)))
}

pub fn show_wall(stock: Stock, name: Name, wall: Name) -> Text {
  cabin = stock.cabin(name)
  listing(committed_lines(stock, cabin, cabin.runs[cabin.find_wall(wall)]))
}

pub fn show_draft(draft: Draft) -> Text {
  listing(draft.plan.flat_map(planned => match planned {
    :open(wall) => [wall_line(wall)]
    :chosen(run) => run_lines(run, false, _ => false)  // A draft shows no marks.
  }))
}

// A line's first three words are the last three of the CHOOSE that takes it.
pub fn list_offers(offers: [Offer]) -> Text {
  listing(offers.map(offer => {
    run = offer.run
    numbers = run.numbers.map(number => "{number}").join(",")
    position = "{run.position.along},{run.position.across}"
    "{run.log} {numbers} {position} waste {offer.waste} skipped {run.skipped()}"
  }))
}

// A committed wall's lines say whether it's been cut, and which of its cuts are spoiled.
fn committed_lines(stock: Stock, cabin: Cabin, run: Run) -> List<Text> {
  run_lines(run, cabin.is_wall_cut(run), key => stock.is_spoiled(key))
}

// The cutting list for one wall.
fn run_lines(run: Run, is_wall_cut: Bool, is_spoiled: fn(LeafKey) -> Bool) -> List<Text> {
  wall_mark = if is_wall_cut { "cut " } else { "" }
  var lines: List<Text> = ["{wall_mark}{wall_line(run.wall)}"]
  for at, piece in run.pieces() {
    is_panel = at < run.wall.panels.size
    mark = if is_spoiled(piece.key) { "spoiled " } else { "" }
    kind = if is_panel { "panel" } else { "spare" }
    face = if is_panel and run.wall.is_turned_over(at) { " turned" } else { "" }
    lines.push("{mark}{kind} {piece.key.0} {piece.key.1} {rect_word(piece.cut)}{face}")
  }

  lines
}

fn wall_line(wall: Wall) -> Text {
  panels = wall.panels.map(panel_word).join(" ")
  "wall {wall.name} {wall.pattern.name} {wall.trim} {wall.skips} {wall.spares} {panels}"
}

fn panel_word(panel: Panel) -> Text {
  size = "{panel.length}x{panel.width}"
  if panel.rise == 0 { size } else { "{size}+{panel.rise}" }
}

fn rect_word(rect: Rect) -> Text { "{rect.length}x{rect.width}@{rect.along},{rect.across}" }

fn listing(lines: [Text]) -> Text {
  var reply = "OK {lines.size}"
  for line in lines { reply.add("\n{line}") }

  reply
}

// ## Listings of the stock

// These can be far larger than a connection's memory, so they're sent in parts of about this size.
const part_size = 32 << 10

pub fn send_listing<E>(stock: Stock, wanted: Listing, send: fn(Str) fails E) {
  match wanted {
    :logs => send_logs(stock, send)
    :leaves(log) => send_leaves(stock, log, send)
    :cabins => send_cabins(stock, send)
  }
}

fn send_logs<E>(stock: Stock, send: fn(Str) fails E) {
  var part = "OK {stock.logs.size()}\n"
  for row in stock.logs.all() {
    line = "{row.key()} {row.value().species} {stock.leaves.count_under(row.key())}"
    add_line(edit part, line, send)
  }

  send(part)
}

fn send_leaves<E>(stock: Stock, log: Name, send: fn(Str) fails E) {
  stock.check_has_log(log)
  var part = "OK {stock.leaves.count_under(log)}\n"
  for row in stock.leaves.all().under(log) {
    add_line(edit part, leaf_line(row.key().1, row.value()), send)
  }

  send(part)
}

fn leaf_line(number: LeafNumber, leaf: Leaf) -> Text {
  var line = "{number} {leaf.length}x{leaf.width}"
  for flaw in leaf.flaws { line.add(" {rect_word(flaw)}") }

  if leaf.promise is some(promise) { line.add(" promised {promise.cabin}") }
  line
}

fn send_cabins<E>(stock: Stock, send: fn(Str) fails E) {
  var part = "OK {stock.cabins.size()}\n"
  for row in stock.cabins.all() { add_line(edit part, cabin_line(stock, row.key()), send) }

  send(part)
}

fn cabin_line(stock: Stock, name: Name) -> Text {
  count = stock.count_spoiled(name)
  if count == 0 { name } else { "{name} spoiled {count}" }
}

fn add_line<E>(edit part: Text, line: Str, send: fn(Str) fails E) {
  if part.size >= part_size { send(replace(edit part, "")) }
  part.add("{line}\n")
}
