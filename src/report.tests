fn report(packets: Str, rate: u64) -> List<Text> {
  var link = Trace.new(), lines = List<Text>()
  for line in packets.lines() { link.add_line(line) }
  write("link", link, rate, line => lines.push(line))
  lines
}

test "each drop has its number, time, size and shortfall" {
  expect report("0 100\n1 100\n1700000000000000 150\n1700000000000202 125", 3_000_000) == [
    "link at 3 Mbit/s needs a burst of 200 bytes.",
    "A burst of 199 bytes drops 2 of 4 packets:",
    "  packet         time (us)  size (bytes)  shortfall (bytes)",
    "       2                 1           100  0.625",
    "       4  1700000000000202           125  0.25",
  ]
}

test "one byte less than the smallest packet is no bucket at all" {
  expect report("5 1", 0) == [
    "link at 0 bit/s needs a burst of 1 byte.",
    "A burst of 0 bytes drops 1 of 1 packet:",
    "  packet  time (us)  size (bytes)  shortfall (bytes)",
    "       1          5             1  1",
  ]
}

test "numbers that need all 64 bits are printed whole" {
  expect report("18446744073709551615 18446744073709551615", u64.max_value()) == [
    "link at 18446744.073709551615 Tbit/s needs a burst of 18446744073709551615 bytes.",
    "A burst of 18446744073709551614 bytes drops 1 of 1 packet:",
    "  packet             time (us)          size (bytes)  shortfall (bytes)",
    "       1  18446744073709551615  18446744073709551615  1",
  ]
}

test "a long list is complete, and the depth is repeated after it" {
  count = each(20, 21)
  var packets = ""
  for second in 0..count { packets.add("{second * 1_000_000} 64\n") }

  lines = report(packets, 1000)
  expect lines[count + 2].words().first() == "{count}"
  expect lines[count + 3..] == if count == 21 { lines[..1] } else { [] }
}

expect exact_bytes(U128 { low: 1 }) == "0.000000125"
expect exact_bytes(U128 { low: 7_999_999 }) == "0.999999875"
