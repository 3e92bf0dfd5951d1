import system { FakeDisk }

with Fs, Disk, FileInfo, FileControl = FakeDisk.new()

fn read_back(contents: Str) -> List<Packet> {
  Fs.files["link.csv"] = copy contents.bytes
  read("link.csv").trace.packets
}

const two_packets: List<Packet> = [Packet { time: 0, size: 64 }, Packet { time: 5, size: 1500 }]

test "a byte-order mark, CR LF and a missing last LF change nothing" {
  ending = each("\n", "\r\n")
  contents = "{each("", "\u{feff}")}0 64{ending}5,1500{each("", ending, ending.repeat(2))}"
  expect read_back(contents) == two_packets
}

test "a file may be shorter than a byte-order mark" {
  expect read_back(each("", "\n", "#")).is_empty()
  expect read_back("7") fails BadLine { number: 1, problem: :not_two_fields, is_first: true }
}

test "a line is whole wherever a buffer ends" {
  // The first buffer has 4,096 bytes, and none has more than 65,536.
  shortest = each(4080, 200_000)
  for comment_size in shortest..shortest + 20 {
    expect read_back("#{"-".repeat(comment_size)}\r\n0 64\r\n5,1500\r\n") == two_packets
  }
}

test "a bad line's number counts comments and blank lines, and a long line once" {
  expect read_back("#{"-".repeat(10_000)}\n\n5 64\r\n4 64\n6 64\n") fails BadLine {
    number: 4,
    problem: :out_of_order,
    is_first: false,
  }
}

test "a heading may follow comments and blank lines, and have a comment of its own" {
  top = each("", "\u{feff}", "# port 7\n\n \t\n")
  heading = each("time,size", "  time size # 0 64", `"# of us","bytes"`, "t".repeat(200_000))
  expect read_back("{top}{heading}{each("\n", "\r\n", "\n#\n\n")}0 64\n5,1500") == two_packets
}

test "a heading can't follow a packet or another heading" {
  contents = "{each("0 64", "time,size")}\n\n# more\ntime,size\n5 1500\n"
  expect read_back(contents) fails BadLine { number: 4, problem: :bad_time, is_first: false }
}

test "a heading can't hide packets behind a CR" {
  contents = "{each("time,size\r", "time,size # us\r", "time\rsize ")}0 64\n5,1500\n"
  expect read_back(contents) fails BadLine { number: 1, problem: :bare_return, is_first: true }
}

test "a mistyped first packet is refused for what's wrong with it" {
  (line, expected) = each(
    ("0.5,64", Problem.bad_time),
    ("O,64", Problem.bad_time),
    ("0,0", Problem.bad_size),
    ("0,15OO # a comment", Problem.bad_size),
    ("0,64,tcp", Problem.not_two_fields),
  )

  expect read_back("# port 7\n{line}\n5,1500\n") fails BadLine {
    number: 2,
    problem: expected,
    is_first: true,
  }
}

type LineNumber = Int where 1 <= it <= 4

test "a spreadsheet's error in any row refuses the file at that row" (
  number: LineNumber,
  marks: u8,
  size: u16,
) {
  value = each("#N/A", "#VALUE!", "#REF!", "#DIV/0!", "#NUM!", "#NAME?", "#NULL!")
  rows = ["", ",{size}", " {size}", "\t{size}", ",{value}"].map(rest => "{value}{rest}")
  for row in rows + ["##{"#".repeat(marks)},{size}"] {
    for line in ["{row}\n", "{row}\r\n", " \t{row}\n"] {
      expect read_back("{"0,64\n".repeat(number - 1)}{line}5,1500\n") fails BadLine { number, .. }
    }
  }
}

test "a comment that's only like a spreadsheet's error is passed over" {
  comment = each("#N/A?", "#n/a,64", "#WERT!,64", "##N/A,64", "#,64", "## ,64", "###\t64", "# #N/A")
  expect read_back("{comment}\n0 64 #N/A\n{comment}\n5,1500 ##,") == two_packets
}

test "a disk that fails never gives part of a trace" {
  var contents = ""
  for time in 0..3000 { contents.add("{time} 1500\n") }
  Fs.files["link.csv"] = contents.into_bytes()
  simulate(() => {
    loaded = read("link.csv").trace catch io.Error(_) { return }
    expect (loaded.packets.size, loaded.total_bytes) == (3000, 4_500_000)
  })
}
