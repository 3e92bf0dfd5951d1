// Which files load, and the names that their traces go by.
import sim
import server/scenarios { CommandResult, run_command, write_file }
import ../main { with_samples }
import ./helpers { answers, depth_lines, expect_refused }

const last_operation = 10

// Asks for the trace's burst, and rewrites its file just before the file operation of this number.
fn run_during_change(before: Str, after: Str, operation: Int) -> CommandResult {
  write_file("live.csv", before)
  (ran, change) = sim.pause_at_file_operation(
    operation,
    1m,
    () => run_command("live.csv", input: "0 bps"),
    _ => write_file("live.csv", after),
  )

  if operation == last_operation { expect change is none }  // So no operation is left out.
  ran
}

// A capture that has written this many bytes of its packets, so it may end inside a number.
data Capture { packet_size: u16, written: CaptureSize }
type CaptureSize = Int where 0 <= it <= 20_000

fn Capture.contents(self) -> Text { "0 {Int(@packet_size) + 1}\n".repeat(5000)[..@written] }

const error_value = "a spreadsheet's error value is in place of the time"

test "each trace is described" with scenarios {
  with_samples(() => {
    write_file("crlf.txt", "# time size\r\n0 200\r\n20000 200")
    expect run_command("uplink.csv crlf.txt", input: "traces") == CommandResult {
      stdout: "uplink: 7 packets, 9,064 bytes over 20,206 us\ncrlf: 2 packets, 400 bytes over 20,000 us\n",
    }
  })
}

test "a trace that can't be loaded stops the program" with scenarios {
  with_samples(() => {
    write_file("empty.txt", "# time size\n")
    write_file("unsorted.txt", "# time size\n5 64\n4 64\n")
    expect_refused("uplink.csv missing", "missing: no such file or folder")
    expect_refused("empty.txt", "empty.txt: there are no packets")
    expect_refused(
      "unsorted.txt",
      "unsorted.txt: line 3: the time is earlier than the previous packet's",
    )
    expect_refused("uplink.csv uplink.csv", "two traces have the same name")
    expect run_command("").exit_code == 2
  })
}

test "a trace that's overwritten as it's loaded isn't a mix of the old and the new" with scenarios {
  with_samples(() => {
    (before, after) = ("0 100\n".repeat(1000), "0 900\n".repeat(1000))
    ran = run_during_change(before, after, each(1..=last_operation))
    expect ran.exit_code == 2
      or depth_lines(ran) == ["live at 0 bit/s needs a burst of 100000 bytes."]
      or depth_lines(ran) == ["live at 0 bit/s needs a burst of 900000 bytes."]
  })
}

test "a trace that changes as it's loaded is refused, or sized as it ends up" (
  before: Capture,
  after: Capture,
  is_appended: Bool,
) with scenarios {
  contents = before.contents()
  changed = if is_appended { "{contents}0\n{after.contents()}" } else { after.contents() }
  with_samples(() => {
    for operation in 1..=last_operation {
      ran = run_during_change(contents, changed, operation)
      is_refused = ran.exit_code == 2 and ran.stdout.is_empty()
      expect is_refused or ran == run_command("live.csv", input: "0 bps")
    }
  })
}

test "a name picks only its own trace, however like it the others are" with scenarios {
  (name, depth) = each(("up", 64), ("UP", 65), ("link", 66), ("uplink", 9064))
  with_samples(() => {
    write_file("up.csv", "0,64\n")
    write_file("UP.csv", "0,65\n")
    write_file("link.csv", "0,66\n")
    ran = run_command("up.csv uplink.csv UP.csv link.csv", input: "0 bps {name}\n")
    expect depth_lines(ran) == ["{name} at 0 bit/s needs a burst of {depth} bytes."]
  })
}

test "no trace is lost to another with the same file name" with scenarios {
  with_samples(() => {
    write_file("up.csv", "0,64\n")
    write_file("link.csv", "0,66\n")
    write_file("mon/link.csv", "0,67\n")
    write_file("tue/link.csv", "0,68\n")
    ran = run_command("mon/link.csv tue/link.csv up.csv", input: "0 bps\n1 bps tue/link.csv\n")
    expect depth_lines(ran) == [
      "mon/link.csv at 0 bit/s needs a burst of 67 bytes.",
      "tue/link.csv at 0 bit/s needs a burst of 68 bytes.",
      "up.csv at 0 bit/s needs a burst of 64 bytes.",
      "tue/link.csv at 1 bit/s needs a burst of 68 bytes.",
    ]
    expect_refused("link.csv up.csv link.csv", "two traces have the same name")
  })
}

test "a row with a spreadsheet's error is refused" with scenarios {
  row = each("#N/A,1500", "#DIV/0!,1500", "#N/A,#N/A", "########,1500", "#REF!\t1500")
  with_samples(() => {
    write_file("export.csv", "0,1500\n{row}\n205,1500\n")
    expect_refused("export.csv", "export.csv: line 2: {error_value}")

    write_file("export.csv", "#VALUE!,1500\n100,1500\n")
    expect_refused("export.csv", "export.csv: line 1: {error_value}")
  })
}

test "every other comment is still a comment" with scenarios {
  comment = each("#100,1500", "# N/A,1500", "#port 7", "########", "#### port 7, uplink")
  with_samples(() => {
    write_file("export.csv", "0,1500\n{comment}\n205,1500\n")
    expect answers("10 Mbit/s", "export.csv")[0]
      == "export at 10 Mbit/s needs a burst of 2744 bytes."
  })
}
