import ./fixed_point

const loaded: List<Text> = ["uplink", "upstairs", "10G core", "help", "burst", "check"]

test "spaces around a rate don't matter" {
  expect parse(each("10 Mbit/s", "10Mbit/s", " \t10  Mbit/s "), loaded)
    == :ask(:depth_at(10_000_000), none)
}

test "a name may have spaces or digits, or be a keyword" {
  for name in loaded {
    expect parse("1kbps {name} ", loaded) == :ask(:depth_at(1000), name)
  }
}

test "burst takes a size, and then any name" {
  line = each("burst 4 kB", "burst 4kB", " burst\t4000  bytes ")
  expect parse(line, loaded) == :ask(:rate_for(4000), none)
  for name in loaded {
    expect parse("{line} {name}", loaded) == :ask(:rate_for(4000), name)
  }
}

test "check takes a rate, a size, and then any name" {
  line = each("check 10 Mbit/s 5 KiB", "check 10Mbps 5KiB", " check\t1.25 MB/s  5120  B ")
  question = Question.check(10_000_000, 5120)
  expect parse(line, loaded) == :ask(question, none)
  for name in loaded {
    expect parse("{line} {name}", loaded) == :ask(question, name)
  }
}

expect help.lines().all(line => line.size <= 80)
expect parse(" ", loaded) == :blank
expect parse(" help ", loaded) == :keyword(:help)

fn complaint(line: Str) -> Text {
  _ = parse(line, loaded) catch e { return e.message }
  "none"
}

expect complaint("fast") == "type a rate such as 10 Mbit/s, or help"
expect complaint("-5 Mbit/s") == "a rate starts with a number, such as 10 or 2.5"
expect complaint("10") == "the rate needs a unit, such as Mbit/s"
expect complaint("10 000 bit/s").starts_with("unknown unit")
expect complaint("10 Mbit/s up") == "no trace is named \"up\""

expect complaint("burst") == "type a size such as 4 kB, or help"
expect complaint("burst 4000") == "the size needs a unit, such as bytes or kB"
expect complaint("burst 4 KB").starts_with("unknown unit: try B, kB")
expect complaint("burst 4 kB/s").starts_with("unknown unit: try B, kB")
expect complaint("burst 0.3 KiB") == "the size must be a whole number of bytes"
expect complaint("burst 4 kB nosuch") == "no trace is named \"nosuch\""
expect complaint("check") == "type a rate such as 10 Mbit/s, or help"
expect complaint("check 10 Mbit/s") == "type a size such as 4 kB, or help"
expect complaint("check 4 kB 10 Mbit/s").starts_with("unknown unit: try kbit/s")

test "nothing before or after a size is ignored" {
  line =
    each("4 kB", "burst4 kB", "bursts 4 kB", "Burst 4 kB", "burst 4 kB 5 kB", "burst uplink 4 kB")
  expect parse(line, loaded) fails Malformed { .. }
}

test "nothing before or after a rate is ignored" {
  line = each(
    "x 10 Mbit/s",
    "10 Mbit/s uplink 5",
    "10 Mbit/s uplink upstairs",
    "10 Mbit/suplink",
    "10 Mbit/s # a note",
    "1e3 bps",
    "help 10 bps",
  )
  expect parse(line, loaded) fails Malformed { .. }
}

test "any line is read or refused" (start: Bool, line: Text) {
  _ = complaint(if start { "1{line}" } else { line })
}

fn completed(line: Str) -> List<Text> {
  found = complete(line, loaded)
  found.candidates.map(candidate => "{line[..found.start]}{candidate}")
}

expect completed(" t") == [" traces"]
expect completed("10 G") == ["10 Gbit/s", "10 Gbps", "10 GB/s"]
expect completed("10Mbi") == ["10Mbit/s"]
expect completed("10 ").size == 15
expect completed("10 bps") == ["10 bps"]
expect completed("10 bps ").size == loaded.size
expect completed("10 bps up") == ["10 bps uplink", "10 bps upstairs"]
expect completed("10 bps 10G c") == ["10 bps 10G core"]
expect completed("") == ["burst", "check", "traces", "help", "quit"]
expect completed("b") == ["burst"]
expect completed(" ch") == [" check"]
expect completed("burst 4 ").size == 8
expect completed("burst 4M") == ["burst 4MB", "burst 4MiB"]
expect completed("burst 0.3 M") == ["burst 0.3 MB"]
expect completed("burst 4 b") == ["burst 4 bytes"]
expect completed("burst 4 kB b") == ["burst 4 kB burst"]
expect completed("check 10 Mbi") == ["check 10 Mbit/s"]
expect completed("check 10 Mbit/s 4 K") == ["check 10 Mbit/s 4 KiB"]
expect completed("check 10 Mbit/s 4 KiB upl") == ["check 10 Mbit/s 4 KiB uplink"]

test "nothing completes where a number is due, or after a mistake" {
  line =
    each("burst ", "burst k", "check 1 bps ", "check 1 bps up", "check 1 B 4 k", "burst 4 KB up")
  expect completed(line).is_empty()
}

test "a malformed rate has no completions" {
  expect completed(each("1.5 b", "1..5 M", "10 x", "10 x up")).is_empty()
}

test "no start of a valid line is flagged" {
  line = each(
    "2.5 Gbit/s 10G core",
    " 0.125B/s  uplink ",
    "traces",
    "1.000000000000125 TB/s",
    " burst  1.5KiB burst ",
    "burst 0 bytes",
    "check 0.125 B/s 2.50 kB 10G core",
    "check 1Mbps 0B check",
  )
  for end in 0..=line.size { expect not has_mistake(line[..end], loaded) }
}

test "no start of any rate is flagged, in any unit" (rate: u64, bits: u32) {
  (prefix, power) = each(("", 0), ("k", 3), ("M", 6), ("G", 9), ("T", 12))
  lines = [
    "{fixed_point.text(rate, u8(power))} {prefix}bit/s",
    "{fixed_point.text(u64(bits) * 125, u8(power + 3))} {prefix}B/s",
  ]

  for line in lines {
    expect complaint(line) == "none"
    for end in 0..=line.size { expect not has_mistake(line[..end], loaded) }
  }
}

test "no start of any size is flagged, in any unit" (size: u64, small: u8) {
  (unit, scale) = each(
    ("B", 1),
    ("kB", 1000),
    ("GB", 10.pow(9)),
    ("KiB", 1 << 10),
    ("MiB", 1 << 20),
    ("GiB", 1 << 30),
  )
  for bytes in [size, u64(small)] {
    fraction = i128(bytes % u64(scale)) * (i128(10.pow(15)) * 10.pow(15) / scale)
    line = "burst {bytes / u64(scale)}.{"{fraction}".pad_start(30, '0')} {unit}"
    expect parse(line, loaded) == :ask(:rate_for(bytes), none)
    for end in 0..=line.size { expect not has_mistake(line[..end], loaded) }
  }
}

test "a mistake in a burst or a check is flagged at the byte that makes it" {
  line = each(
    "bux",
    "bur ",
    "burst4",
    "burst x",
    "burst .",
    "burst 2. ",
    "burst 4 KB",
    "burst 4 kB/",
    "burst 0.3 K",
    "burst 0.0000000001",
    "burst 18446744073709551616",
    "burst 4 kB n",
    "check u",
    "check 4 kB ",
    "check 1 bps u",
    "check 1 bps 4 kb",
  )
  expect has_mistake(line, loaded) and not has_mistake(line[..line.size - 1], loaded)
}

test "a mistake is flagged as soon as it's typed" {
  expect has_mistake(
    each("x", "-", "1,", "2..", "2. ", "10 m", "1.5 b", "10 Mbit ", "10 bps x"),
    loaded,
  )
}

test "every completion makes a valid command, or lacks only a rate or a size" (
  start: Size,
  rest: Text,
) {
  starts = [
    "", "1", "0.5 ", "1 bps", "1 bps ", "burst 0.5", "burst 1 B ", "check 1", "check 1 bps 2",
    "check 1 bps 2 B ",
  ]
  line = "{starts[start % starts.size]}{rest}"
  for finished in completed(line) {
    missing = match finished.words().list() {
      ["burst"] => " 1 B"
      ["check"] => " 1 bps 1 B"
      ["check", .., last] if last.ends_with("/s") or last.ends_with("bps") => " 1 B"
      else => ""
    }

    expect complaint("{finished}{missing}") == "none"
  }
}
