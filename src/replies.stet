// Writes the replies. None of them has its last line's ending.
import ./geometry { Rect }
import ./leaves { Leaf }
import ./names { LeafNumber, Name }
import ./rejection { Rejection }
import ./stock { Stock }

pub fn rejected(rejection: Rejection) -> Text { "ERR {rejection.reason.name} {rejection.detail}" }

pub fn list_logs(stock: Stock) -> Text {
  listing(
    stock.logs.all()
      .map(row => "{row.key()} {row.value().species} {stock.leaves.count_under(row.key())}")
  )
}

pub fn list_leaves(stock: Stock, log: Name) -> Text {
  stock.check_has_log(log)
  listing(stock.leaves.all().under(log).map(row => leaf_line(row.key().1, row.value())))
}

fn leaf_line(number: LeafNumber, leaf: Leaf) -> Text {
  var line = "{number} {leaf.length}x{leaf.width}"
  for flaw in leaf.flaws { line.add(" {rect_word(flaw)}") }

  line
}

fn rect_word(rect: Rect) -> Text { "{rect.length}x{rect.width}@{rect.along},{rect.across}" }

fn listing(lines: [Text]) -> Text {
  var reply = "OK {lines.size}"
  for line in lines { reply.add("\n{line}") }

  reply
}
