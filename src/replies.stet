// Writes the replies. None of them has its last line's ending.
import ./rejection { Rejection }
import ./stock { Stock }

pub fn rejected(rejection: Rejection) -> Text { "ERR {rejection.reason.name} {rejection.detail}" }

pub fn logs(stock: Stock) -> Text {
  listing(stock.logs.all().map(row => "{row.key()} {row.value().species}"))
}

fn listing(lines: [Text]) -> Text {
  var reply = "OK {lines.size}"
  for line in lines { reply.add("\n{line}") }

  reply
}
