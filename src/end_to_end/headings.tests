// A trace's heading, and the notice for one that may have been a packet.
import server/scenarios { CommandResult, run_command, start_command, write_file }
import ../main { with_samples }
import ./helpers { answers, depth_lines, expect_refused, notice, press, screen, table_top }

const export_packets = "0,1500\n100,1500\n205,1500\n"

const bad_time = "the time must be a whole number of microseconds, below 2^64"
const bad_size = "the size must be a whole number of bytes, from 1 to below 2^64"
const not_two_fields = "expected a time in microseconds and a size in bytes"
const bare_return = "a line must end with LF or CR LF, and not with CR alone"
const advice = "put a # in front if the line is a heading"

table Piece    | text: Str | has_digit: Bool {
  word         | "time"    | false
  letter       | "O"       | false
  chinese_word | "时间"    | false
  zero         | "0"       | true
  number       | "1500"    | true
  arabic_digit | "١"       | true
  comma        | ","       | false
  space        | " "       | false
  sign         | "="       | false
}

type Pieces = List<Piece> where it.size <= 6

fn expect_heading_with_notice(names: [u8]) {
  with_samples(() => {
    write_file("export.csv", concat([names, "\n", export_packets]))
    expect answers("10 Mbit/s", "export.csv", notice("export.csv", 1))[0]
      == "export at 10 Mbit/s needs a burst of 4244 bytes."
  })
}

test "a heading changes no answer, however it's worded" with scenarios {
  names =
    each("time_us,bytes", `"Time (µs)","Frame length"`, "t0 l2_bytes", "arrivals", "时间,字节")
  with_samples(() => {
    write_file("export.csv", "{names}\n{export_packets}")
    notices = if names == "t0 l2_bytes" { notice("export.csv", 1) } else { "" }
    expect answers("traces\n10 Mbit/s", "export.csv", notices) == [
      "export: 3 packets, 4,500 bytes over 205 us",
      "export at 10 Mbit/s needs a burst of 4244 bytes.",
      "A burst of 4243 bytes drops 1 of 3 packets:",
      table_top,
      "3 205 1500 0.75",
    ]
  })
}

test "a heading may follow a byte-order mark, a comment and a blank line" with scenarios {
  with_samples(() => {
    write_file(
      "export.csv",
      "\u{feff}# port 7\n\ntime,size\n{export_packets}".replace("\n", "\r\n"),
    )
    expect answers("check 10 Mbit/s 3 kB", "export.csv") == [
      "export at 10 Mbit/s with a burst of 3000 bytes drops 1 of 3 packets.",
      "That's 1500 of 4500 bytes, and at most 1 packet in a row.",
      table_top,
      "3 205 1500 1243.75",
    ]
  })
}

test "each file has a heading or not, by itself" with scenarios {
  with_samples(() => {
    write_file("a.csv", export_packets)
    write_file("b.csv", "time,size\n{export_packets}")
    names = each(["a", "b"], ["b", "a"])
    expect answers("burst 4 kB", "{names[0]}.csv {names[1]}.csv") == names.flat_map(name => [
      "{name} with a burst of 4000 bytes needs a rate of 19.512196 Mbit/s.",
      "A rate of 19.512195 Mbit/s drops 1 of 3 packets:",
      table_top,
      "3 205 1500 0.000003125",
    ])
  })
}

test "a heading counts as a line, and excuses no other" with scenarios {
  (contents, reason) = each(
    ("time,size\n0,1500\ntime,size\n100,1500\n", "line 3: {bad_time}"),
    ("time,size\nus,bytes\n0,1500\n", "line 2: {bad_time}"),
    ("time,size\n100,1500\n0,1500\n", "line 3: the time is earlier than the previous packet's"),
    ("time,size\n", "there are no packets"),
    ("time,size", "there are no packets"),
  )

  with_samples(() => {
    write_file("export.csv", contents)
    expect_refused("export.csv", "export.csv: {reason}")
  })
}

test "a first line that looks like a mistyped packet is refused, with advice" with scenarios {
  (first, reason) = each(
    (concat(["O,1500"]), bad_time),
    (concat(["0,15OO"]), bad_size),
    (concat([`"0","1500"`]), bad_time),
    (concat([`"0,1500"`]), bad_time),
    (concat(["(0,1500)"]), bad_time),
    (concat(["time,size0,1500"]), not_two_fields),
    (concat(["1st,2nd"]), bad_time),
    (concat([[0xa0], "0,1500"]), bad_time),
  )

  with_samples(() => {
    write_file("export.csv", concat([first, "\n", export_packets]))
    expect_refused("export.csv", "export.csv: line 1: {reason}; {advice}")

    write_file("export.csv", concat(["#", first, "\n", export_packets]))
    expect answers("traces", "export.csv") == ["export: 3 packets, 4,500 bytes over 205 us"]
  })
}

test "no other error speaks of a heading" with scenarios {
  (contents, reason) = each(
    ("0,1500\n0,15OO\n", "line 2: {bad_size}"),
    ("time,size\n0,15OO\n", "line 2: {bad_size}"),
    ("time,size\r0,1500\r", "line 1: {bare_return}"),
  )

  with_samples(() => {
    write_file("export.csv", contents)
    expect_refused("export.csv", "export.csv: {reason}")
  })
}

test "I'm told when a first packet may have been taken as a heading" with scenarios {
  first = each("time size0 1500", "O,15OO", "t=0,len=1500")
  with_samples(() => {
    write_file("export.csv", "{first}\n100 1500\n205 1500\n")
    ran = run_command("export.csv", input: "10 Mbit/s")
    expect (ran.exit_code, ran.stderr) == (0, notice("export.csv", 1))
    expect depth_lines(ran) == ["export at 10 Mbit/s needs a burst of 2869 bytes."]

    shell = start_command("export.csv", has_terminal: true)
    press(shell, "", "rate>")
    expect screen(shell).starts_with(notice("export.csv", 1).trim())
  })
}

test "the notice names its file and line, and a digit in a comment gets none" with scenarios {
  with_samples(() => {
    write_file("a.csv", "time,size # port 7\n{export_packets}")
    write_file("b.csv", "# probe 2\nV1,V2\n{export_packets}")
    ran = run_command("a.csv b.csv", input: "10 Mbit/s")
    expect (ran.exit_code, ran.stderr) == (0, notice("b.csv", 2))
    expect depth_lines(ran) == [
      "a at 10 Mbit/s needs a burst of 4244 bytes.",
      "b at 10 Mbit/s needs a burst of 4244 bytes.",
    ]
  })
}

test "the notice explains a file that's left with no packets" with scenarios {
  with_samples(() => {
    write_file("export.csv", "O,15OO\n")
    expect run_command("export.csv") == CommandResult {
      exit_code: 2,
      stderr: notice("export.csv", 1) + "burst: export.csv: there are no packets\n",
    }
  })
}

test "a file with a bad line gets no notice, but one before it does" with scenarios {
  with_samples(() => {
    write_file("a.csv", "V1,V2\n{export_packets}")
    write_file("b.csv", "V1,V2\n0,1500\n100,15OO\n")
    expect run_command("a.csv b.csv") == CommandResult {
      exit_code: 2,
      stderr: notice("a.csv", 1) + "burst: b.csv: line 3: {bad_size}\n",
    }
  })
}

test "a line with a digit is a packet, is refused or gets the notice" (
  pieces: Pieces,
  has_comments: Bool,
) with scenarios {
  line = pieces.map(piece => piece.text).join("")
  (top, line_number) = if has_comments { ("# port 7\n\n{line} # 0 64", 3) } else { (line, 1) }
  with_samples(() => {
    write_file("export.csv", "{top}\n{u64.max_value()},64\n")
    ran = run_command("export.csv", input: "traces")
    if not pieces.any(piece => piece.has_digit) {
      expect (ran.exit_code, ran.stderr) == (0, "")
    } else if ran.exit_code == 2 {
      expect ran.stderr.starts_with("burst: export.csv: line {line_number}: ")
    } else {
      is_packet = ran.stdout.starts_with("export: 2 packets")
      expect ran.stderr == if is_packet { "" } else { notice("export.csv", line_number) }
    }
  })
}

test "a heading may have a comma inside a name" with scenarios {
  expect_heading_with_notice(
    each(
      `"Time (µs since Jan 1, 1970)","Length"`,
      `"Time (us)","Bytes (ports 1,2)"`,
      "time_us,bytes[0,1]",
    )
  )
}

test "a heading with a digit may be in any encoding" with scenarios {
  gbk: List<u8> = [0xc1, 0xd0]                                         // 列
  windows_1251: List<u8> = [0xd1, 0xf2, 0xee, 0xeb, 0xe1, 0xe5, 0xf6]  // Столбец
  column = each(gbk, windows_1251)
  expect_heading_with_notice(concat([column, "1,", column, "2"]))
}

test "the heading 0,1 is read as a packet" with scenarios {
  with_samples(() => {
    write_file("export.csv", "0,1\n{export_packets}")
    expect answers("10 Mbit/s", "export.csv") == [
      "export at 10 Mbit/s needs a burst of 4245 bytes.",
      "A burst of 4244 bytes drops 1 of 4 packets:",
      table_top,
      "4 205 1500 0.75",
    ]
  })
}

test "a spreadsheet's error in quotes is passed over as a heading, with no notice" with scenarios {
  with_samples(() => {
    write_file("export.csv", "\"#N/A\",1500\n{export_packets}")
    expect answers("traces", "export.csv") == ["export: 3 packets, 4,500 bytes over 205 us"]
  })
}

test "the first packet of a UTF-16 trace is refused" with scenarios {
  (ending, reason) = each(("\n", "{bad_time}; {advice}"), ("\r\n", "{bare_return}"))
  utf16 = export_packets.replace("\n", ending).bytes.flat_map(byte => [byte, 0])
  with_samples(() => {
    write_file("export.csv", concat([[0xff, 0xfe], utf16]))
    expect_refused("export.csv", "export.csv: line 1: {reason}")
  })
}
