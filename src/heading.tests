import ./trace { Packet }

test "a heading may have any words, and any number of them" {
  expect is_heading(
    each("time_us,bytes", "arrivals", "time\tsize", "time;size", ",time,size,port,", "N/A", "---")
  )
}

test "a heading may have quotes, brackets and digits" {
  expect is_heading(
    each(
      `"Time (µs)","Frame length"`,
      "t0 l2_bytes",
      "[t0],[l2]",
      "Column 1,Column 2",
      "Column 1\tColumn 2",
      "Port 7 arrivals",
      `"Time [10^-6 s]","Size (8 bits)"`,
      "10 GbE time,bytes",
      "1us,bytes",
      "1st_seen,2nd_size",
    )
  )
}

test "a heading may be in any language, and needn't be UTF-8" {
  expect is_heading(each("时间,字节", "时间1,字节2", "время 1,байты 2", "زمن١,حجم٢"))
  expect is_heading(concat(["t0 (", [0xb5], "s),size"]))                    // Latin-1
  expect is_heading([0xca, 0xb1, 0xbc, 0xe4, ',', 0xd7, 0xd6, 0xbd, 0xda])  // GBK
}

table Wrapping | opening: Str | closing: Str {
  quotes       | "\""         | "\""
  round        | "("          | ")"
  square       | "["          | "]"
  nested       | "([1]"       | "(2),3)"
  quoted_round | "\"("        | "\""
}

// A name, and then a list of numbers in quotes or brackets.
data Name { wrapping: Wrapping, numbers: List<u16>, has_spaces: Bool }

fn Name.text(self) -> Text {
  list = @numbers.map(number => "{number}").join(if @has_spaces { ", " } else { "," })
  "ports{@wrapping.opening}{list}{@wrapping.closing}"
}

test "a comma in quotes or brackets is part of a name, and no other is" (
  first: Name,
  second: Name,
) {
  expect is_heading("{first.text()},{second.text()}")
  expect not is_heading("{first.text()},1500,{second.text()}")
}

test "an inner comma may follow a number, or be the only one" {
  expect is_heading(each(`"1,000 us ticks",bytes`, "time bytes[0,1]", "time,bytes [0,1)"))
}

test "a heading that loads if it's cut at every comma isn't refused for its quotes" {
  expect is_heading(each(`"time,size" 1`, "1 (time,size)", `"1st time,size"`))
}

test "quotes and brackets don't make a heading of a packet" {
  expect not is_heading(
    each(`"0,1500"`, "(0,1500)", "[0, 1500]", `"0,15OO"`, `NaN "1,500"`, `"O,1500`, "t(us,1500")
  )
}

test "a heading isn't refused for a byte between its words that isn't UTF-8" {
  expect is_heading(concat(["1st", [0xa0], "seen,2nd", [0xa0], "size"]))
}

test "U+FFFD is UTF-8, and no letter" { expect not is_heading("\u{fffd}0,\u{fffd}1500") }

table Mark | byte: u8 {
  letter   | 'x'
  digit    | '1'
  comma    | ','
  space    | ' '
  quote    | '"'
  sign     | '_'
}

// One of these is never UTF-8 among ASCII, or among more of itself.
type StrayByte = u8 where it >= 128

test "a heading is still one if its letters are bytes that aren't UTF-8" (
  marks: List<Mark>,
  stray: StrayByte,
) {
  line = marks.map(mark => mark.byte)
  if is_heading(line) { expect is_heading(line.replace("x", [stray])) }
}

test "numbers that a packet can't have aren't a heading" {
  expect not is_heading(
    each("0,0", "-5,64", "+5 64", "0.5,1500", "18446744073709551616,64", "1e3,1e3", "0x0 0x5dc")
  )
}

test "a packet with a column that's missing, spoiled or extra isn't a heading" {
  expect not is_heading(
    each(
      "1500",
      ",1500",
      "0,",
      "0,15OO",
      "O 1500",
      "NaN,1500",
      "0,N/A",
      "eth0 0 1500",
      "0,1500,tcp",
      "0 1500 first, of many",
      "time,size0,1500",
    )
  )
}

test "a packet that's written another way isn't a heading" {
  expect not is_heading(
    each(
      `"0","1500"`,
      "“0”,“1500”",
      "0;1500",
      "0us,1500B",
      "0 µs, 1500 bytes",
      "2027-01-07T12:00:00Z,1500",
      "\u{feff}0,1500",
      "0\u{a0}1500",
      "０，１５００",
      "٠,١٥٠٠",
    )
  )

  expect not is_heading(concat(["0", [0xa0], "1500"]))
}

test "a packet with any one byte added, changed or lost isn't a heading" (
  packet: Packet,
  byte: u8,
) {
  line = "{packet.time}{each(",", " ", "\t", " , ")}{packet.size}"
  for at in 0..=line.size {
    for rest in at..=min(at + 1, line.size) {
      (before, after) = (line.bytes[..at], line.bytes[rest..])
      expect not is_heading(concat([before, after]).trim())
      for added in [byte, 'O', ',', ' '] {
        expect not is_heading(concat([before, [added], after]).trim())
      }
    }
  }
}
