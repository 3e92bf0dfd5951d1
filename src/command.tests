import ./fixed_point

const loaded: List<Text> = ["uplink", "upstairs", "10G core", "help", "burst", "check"]

test "spaces around a rate don't matter" {
  expect parse(each("10 Mbit/s", "10Mbit/s", " \t10  Mbit/s "), loaded)
    == :ask(:depth_at(10_000_000), none)
}

test "a name may have spaces or digits, or be a keyword" {
  for name in loaded {
    expect parse("1kbps {name} ", loaded) == :ask(:depth_at(1000), name)
  }
}

test "burst takes a size, and then any name" {
  line = each("burst 4 kB", "burst 4kB", " burst\t4000  bytes ")
  expect parse(line, loaded) == :ask(:rate_for(4000), none)
  for name in loaded {
    expect parse("{line} {name}", loaded) == :ask(:rate_for(4000), name)
  }
}

test "check takes a rate, a size, and then any name" {
  line = each("check 10 Mbit/s 5 KiB", "check 10Mbps 5KiB", " check\t1.25 MB/s  5120  B ")
  question = Question.check(10_000_000, 5120)
  expect parse(line, loaded) == :ask(question, none)
  for name in loaded {
    expect parse("{line} {name}", loaded) == :ask(question, name)
  }
}

expect help.lines().all(line => line.size <= 80)
expect parse(" ", loaded) == :blank
expect parse(" help ", loaded) == :keyword(:help)

fn complaint(line: Str) -> Text {
  _ = parse(line, loaded) catch e { return e.message }
  "none"
}

expect complaint("fast") == "type a rate such as 10 Mbit/s, or help"
expect complaint("-5 Mbit/s") == "a rate starts with a number, such as 10 or 2.5"
expect complaint("10") == "the rate needs a unit, such as Mbit/s"
expect complaint("10 000 bit/s").starts_with("unknown unit")
expect complaint("10 Mbit/s up") == "no trace is named \"up\""

expect complaint("burst") == "type a size such as 4 kB, or help"
expect complaint("burst 4000") == "the size needs a unit, such as bytes or kB"
expect complaint("burst 4 KB").starts_with("unknown unit: try B, kB")
expect complaint("burst 4 kB/s").starts_with("unknown unit: try B, kB")
expect complaint("burst 0.3 KiB") == "the size must be a whole number of bytes"
expect complaint("burst 4 kB nosuch") == "no trace is named \"nosuch\""
expect complaint("check") == "type a rate such as 10 Mbit/s, or help"
expect complaint("check 10 Mbit/s") == "type a size such as 4 kB, or help"
expect complaint("check 4 kB 10 Mbit/s").starts_with("unknown unit: try kbit/s")

test "nothing before or after a size is ignored" {
  line =
    each("4 kB", "burst4 kB", "bursts 4 kB", "Burst 4 kB", "burst 4 kB 5 kB", "burst uplink 4 kB")
  expect parse(line, loaded) fails Malformed { .. }
}

test "nothing before or after a rate is ignored" {
  line = each(
    "x 10 Mbit/s",
    "10 Mbit/s uplink 5",
    "10 Mbit/s uplink upstairs",
    "10 Mbit/suplink",
    "10 Mbit/s # a note",
    "1e3 bps",
    "help 10 bps",
  )
  expect parse(line, loaded) fails Malformed { .. }
}

test "any line is read or refused" (start: Bool, line: Text) {
  _ = complaint(if start { "1{line}" } else { line })
}

fn completed(line: Str) -> List<Text> {
  found = complete(line, loaded)
  found.candidates.map(candidate => "{line[..found.start]}{candidate}")
}

expect completed(" t") == [" traces"]
expect completed("10 G") == ["10 Gbit/s", "10 Gbps", "10 GB/s"]
expect completed("10Mbi") == ["10Mbit/s"]
expect completed("10 ").size == 15
expect completed("10 bps") == ["10 bps"]
expect completed("10 bps ").size == loaded.size
expect completed("10 bps up") == ["10 bps uplink", "10 bps upstairs"]
expect completed("10 bps 10G c") == ["10 bps 10G core"]

test "a malformed rate has no completions" {
  expect completed(each("1.5 b", "1..5 M", "10 x", "10 x up")).is_empty()
}

test "no start of a valid line is flagged" {
  line = each("2.5 Gbit/s 10G core", " 0.125B/s  uplink ", "traces", "1.000000000000125 TB/s")
  for end in 0..=line.size { expect not has_mistake(line[..end], loaded) }
}

test "no start of any rate is flagged, in any unit" (rate: u64, bits: u32) {
  (prefix, power) = each(("", 0), ("k", 3), ("M", 6), ("G", 9), ("T", 12))
  lines = [
    "{fixed_point.text(rate, u8(power))} {prefix}bit/s",
    "{fixed_point.text(u64(bits) * 125, u8(power + 3))} {prefix}B/s",
  ]

  for line in lines {
    expect complaint(line) == "none"
    for end in 0..=line.size { expect not has_mistake(line[..end], loaded) }
  }
}

test "a mistake is flagged as soon as it's typed" {
  expect has_mistake(
    each("x", "-", "1,", "2..", "2. ", "10 m", "1.5 b", "10 Mbit ", "10 bps x"),
    loaded,
  )
}

test "every completion makes a valid command" (start: Size, rest: Text) {
  starts = ["", "1", "0.5 ", "1 bps", "1 bps "]
  line = "{starts[start % starts.size]}{rest}"
  for finished in completed(line) { expect complaint(finished) == "none" }
}
