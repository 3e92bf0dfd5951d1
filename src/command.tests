const loaded: List<Text> = ["uplink", "upstairs", "10G core", "help"]

test "spaces around a rate don't matter" {
  expect parse(each("10 Mbit/s", "10Mbit/s", " \t10  Mbit/s "), loaded) == :size(10_000_000, none)
}

test "a name may have spaces or digits, or be a keyword" {
  for name in loaded { expect parse("1kbps {name} ", loaded) == :size(1000, name) }
}

expect parse(" ", loaded) == :blank
expect parse(" help ", loaded) == :keyword(:help)

fn complaint(line: Str) -> Text {
  _ = parse(line, loaded) catch e { return e.message }
  "none"
}

expect complaint("fast") == "type a rate such as 10 Mbit/s, or help"
expect complaint("-5 Mbit/s") == "a rate starts with a number, such as 10 or 2.5"
expect complaint("10") == "the rate needs a unit, such as Mbit/s"
expect complaint("10 000 bit/s").starts_with("unknown unit")
expect complaint("10 Mbit/s up") == "no trace is named \"up\""

test "any line is read or refused" (start: Bool, line: Text) {
  _ = complaint(if start { "1{line}" } else { line })
}
