fn is_bad(line: Str) -> Bool {
  _ = parse(line.bytes) catch rejection { return rejection.reason is :bad }
  false
}

expect parse("LEAF t1 9999 20000x1 3x4@0,20000") == :write(:add_leaf(("t1", 9999), 20000, 1, [
  Rect { along: 0, across: 20000, length: 3, width: 4 },
]))

test "measurements are whole millimeters, within their range" {
  size = each("0x5", "5x0", "20001x5", "5.5x5", "-5x5", "+5x5", "5", "5x", "5x5x5")
  expect is_bad("LEAF t1 1 {size}")
  expect is_bad("FLAW t1 1 {size}@0,0")
}

expect is_bad("FLAW t1 1 {each("5x5", "5x5@", "5x5@1", "5x5@-1,0", "5x5@0,20001")}")
expect is_bad("LEAF t1 {each("0", "10000", "99999999999999999999", "one")} 5x5")
expect is_bad("LOG {"a".repeat(65)} teak")

expect is_bad("WALL port {each("plank 5 0 0", "slip -1 0 0", "slip 5 9 0", "slip 5 0 9")} 5x5")
expect is_bad("WALL port slip 5 0 0 {each("", "5x5+", "5x5+-1", "5x5+20001")}")
expect is_bad("WALL port slip 5 8 8{" 5x5".repeat(33)}")
expect not is_bad("WALL port slip 5 8 8{" 5x5".repeat(32)}")
expect is_bad("FETCH port {each("0", "1001", "5 LOG", "5 COLOR red")}")

test "any argument is parsed or rejected, without a panic" (word: List<u8>) {
  start = each(
    "",
    "LEAF t1 1 ",
    "FLAW t1 1 5x5@",
    "WALL a slip 0 0 0 5x",
    "CHOOSE a t1 ",
    "FETCH a ",
    "CUT a b t1 ",
  )
  _ = parse(concat([start, word])) catch _ { return }
}
