fn report(packets: Str, question: Question) -> List<Text> {
  var link = Trace.new(), lines = List<Text>()
  for line in packets.lines() { link.add_line(line) }
  write("link", link, question, line => lines.push(line))
  lines
}

test "each drop has its number, time, size and shortfall" {
  expect report("0 100\n1 100\n1700000000000000 150\n1700000000000202 125", :depth_at(3_000_000))
    == [
      "link at 3 Mbit/s needs a burst of 200 bytes.",
      "A burst of 199 bytes drops 2 of 4 packets:",
      "  packet         time (us)  size (bytes)  shortfall (bytes)",
      "       2                 1           100  0.625",
      "       4  1700000000000202           125  0.25",
    ]
}

test "one byte less than the smallest packet is no bucket at all" {
  expect report("5 1", :depth_at(0)) == [
    "link at 0 bit/s needs a burst of 1 byte.",
    "A burst of 0 bytes drops 1 of 1 packet:",
    "  packet  time (us)  size (bytes)  shortfall (bytes)",
    "       1          5             1  1",
  ]
}

test "numbers that need all 64 bits are printed whole" {
  expect report("18446744073709551615 18446744073709551615", :depth_at(u64.max_value())) == [
    "link at 18446744.073709551615 Tbit/s needs a burst of 18446744073709551615 bytes.",
    "A burst of 18446744073709551614 bytes drops 1 of 1 packet:",
    "  packet             time (us)          size (bytes)  shortfall (bytes)",
    "       1  18446744073709551615  18446744073709551615  1",
  ]
}

test "a long list is complete, and the depth is repeated after it" {
  count = each(20, 21)
  var packets = ""
  for second in 0..count { packets.add("{second * 1_000_000} 64\n") }

  lines = report(packets, :depth_at(1000))
  expect lines[count + 2].words().first() == "{count}"
  expect lines[count + 3..] == if count == 21 { lines[..1] } else { [] }
}

expect exact_bytes(U128 { low: 1 }) == "0.000000125"
expect exact_bytes(U128 { low: 7_999_999 }) == "0.999999875"

expect exact_bytes(u128.wrap(i128(u64.max_value()) * 8_000_000 - 1))
  == "18446744073709551614.999999875"

test "one bit per second less can be short by many bytes" {
  expect report("0 100000\n259200000000 100000", :rate_for(100_000)) == [
    "link with a burst of 100000 bytes needs a rate of 4 bit/s.",
    "A rate of 3 bit/s drops 1 of 2 packets:",
    "  packet     time (us)  size (bytes)  shortfall (bytes)",
    "       2  259200000000        100000  2800",
  ]
}

test "there's no table if any rate will do, or none will" {
  expect report("5 1", :rate_for(1)) == ["link with a burst of 1 byte needs a rate of 0 bit/s."]
  expect report("5 1", :rate_for(0))
    == ["link with a burst of 0 bytes drops packets at every rate. It needs at least 1 byte."]
}

test "the rate is repeated after a long list" {
  // At one bit per second less, every second packet is dropped.
  count = each(20, 21)
  var packets = ""
  for second in 0..2 * count { packets.add("{second * 1_000_000} 64\n") }

  lines = report(packets, :rate_for(64))
  expect lines[count + 2].words().first() == "{2 * count}"
  expect lines[count + 3..] == if count == 21 { lines[..1] } else { [] }
}

test "a count of one is singular in a check" {
  expect report("5 1", :check(0, 2))
    == ["link at 0 bit/s with a burst of 2 bytes passes every packet, with 1 byte to spare."]
  expect report("5 1", :check(0, 0))[..2] == [
    "link at 0 bit/s with a burst of 0 bytes drops 1 of 1 packet.",
    "That's 1 of 1 byte, and at most 1 packet in a row.",
  ]
}

test "both lines of a check are repeated after a long list" {
  count = each(20, 21)
  lines = report("0 64\n".repeat(count), :check(1000, 1))
  expect lines[count + 2].words().first() == "{count}"
  expect lines[count + 3..] == if count == 21 { lines[..2] } else { [] }
}
