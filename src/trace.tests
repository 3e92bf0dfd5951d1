fn read(text: Str) -> Trace {
  var trace = Trace.new()
  for line in text.lines() { trace.add_line(line) }
  trace
}

test "spaces, tabs or a comma separate the time from the size" {
  line = each("5 64", "5\t64", "5,64", "  5 ,  64 ", "5 64 # a comment")
  expect read(line).packets == [Packet { time: 5, size: 64 }]
}

test "comments and blank lines hold no packet" {
  expect read("# time size\n\n \t\n").packets.is_empty()
}

test "packets that share a time keep their order" {
  expect read("5 2\n5 1").packets == [Packet { time: 5, size: 2 }, Packet { time: 5, size: 1 }]
}

test "a comment can't hide packets behind a CR" {
  expect read(
    each("0 100 # first\r5 200\r", "# time size\r0 100\n5 200", "5 \r64")
  ) fails :bare_return
}

test "a doubled CR at the end of a line is harmless" {
  expect read("# time size\r\r\n5 64\r\r\n").packets == [Packet { time: 5, size: 64 }]
}

test "a line needs exactly two fields" {
  expect read(each("5", "5 64 1", "5,,64", "5,64,", "1,000 64")) fails :not_two_fields
}

test "a time is a whole number that fits" {
  line = each("-5 64", "+5 64", "0.5 64", ",64", "time,size", "18446744073709551616 64")
  expect read(line) fails :bad_time
}

test "a size is a whole number that fits, and isn't zero" {
  expect read(
    each("5 0", "5 \u{c}64", "5 -1", "5 1.5", "5,", "5 18446744073709551616")
  ) fails :bad_size
}

expect read("5 64\n4 64") fails :out_of_order
expect read("0 18446744073709551615\n0 1") fails :too_many_bytes

test "a packet that's written reads back the same" (packet: Packet) {
  expect read("{packet.time} {packet.size}").packets == [packet]
}

test "any bytes add at most one packet, or are refused" (line: List<u8>) {
  var trace = Trace.new()
  trace.add_line(line) catch _ { expect trace.packets.is_empty() }
  expect trace.packets.size <= 1
}

expect read("0 1\n18446744073709551615 18446744073709551614").summary()
  == "2 packets, 18,446,744,073,709,551,615 bytes over 18,446,744,073,709,551,615 us"

expect read("7 1").summary() == "1 packet, 1 byte over 0 us"
expect read("1000 1500\n3000 64").summary() == "2 packets, 1,564 bytes over 2,000 us"
