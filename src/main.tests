// These tests run the real main on a simulated machine.
import server/scenarios { CommandResult, run_command }

fn with_traces(scene: fn()) {
  files = [
    ("uplink.csv", "0,1500\n100,1500\n200,1500\n10000,64\n"),
    ("voice.txt", "# time size\r\n0 200\r\n20000 200"),
    ("empty.txt", "# time size\n"),
    ("unsorted.txt", "# time size\n5 64\n4 64\n"),
  ]
  scenarios.run(main, autostart: false, files: files.map(x => (x.0, x.1.bytes)), scene)
}

test "each trace is described" with scenarios {
  with_traces(() => {
    expect run_command("uplink.csv voice.txt") == CommandResult {
      stdout: "uplink: 4 packets, 4,564 bytes over 10,000 us\nvoice: 2 packets, 400 bytes over 20,000 us\n",
    }
  })
}

fn expect_refused(arguments: Str, message: Str) {
  expect run_command(arguments) == CommandResult { exit_code: 2, stderr: "burst: {message}\n" }
}

test "a trace that can't be loaded stops the program" with scenarios {
  with_traces(() => {
    expect_refused("uplink.csv missing", "missing: no such file or folder")
    expect_refused("empty.txt", "empty.txt: there are no packets")
    expect_refused(
      "unsorted.txt",
      "unsorted.txt: line 3: the time is earlier than the previous packet's",
    )
    expect_refused("uplink.csv uplink.csv", "two traces have the same name")
    expect run_command("").exit_code == 2
  })
}
