// The answers to piped commands, and what's said of a malformed one.
import server/scenarios { CommandResult, run_command, write_file }
import ../main { with_samples }
import ./helpers { answers, malformed, table_top, voice_report }

const uplink_report = """
  uplink at 10 Mbit/s needs a burst of 4244 bytes.
  A burst of 4243 bytes drops 1 of 7 packets:
    packet  time (us)  size (bytes)  shortfall (bytes)
         3        205          1500  0.75

  """

fn run_lines(input: [u8]) -> CommandResult { run_command("uplink.csv voice.txt", input: input) }

test "a rate is answered for every trace, or for the one that's named" with scenarios {
  with_samples(() => {
    expect run_lines("10 Mbit/s\n") == CommandResult { stdout: uplink_report + voice_report }
    expect run_lines("1.25MB/s voice\n\n10Mbps uplink")
      == CommandResult { stdout: voice_report + uplink_report }
  })
}

test "a malformed line is reported, and the rest are answered" with scenarios {
  with_samples(() => {
    expect run_lines(concat(["10\n", [0xff], "\n10 Mbit/s voice\n"])) == CommandResult {
      exit_code: 1,
      stdout: voice_report,
      stderr: "burst: line 1: the rate needs a unit, such as Mbit/s\n"
        + "burst: line 2: a rate starts with a number, such as 10 or 2.5\n",
    }
  })
}

test "nothing is answered after quit" with scenarios {
  with_samples(() => {
    expect run_lines("quit\n10 Mbit/s\n") == CommandResult {}
    expect run_lines("help\n").stdout.starts_with("10 Mbit/s ")
  })
}

test "burst finds the rate, and a plain rate agrees" with scenarios {
  with_samples(() => {
    expect answers("burst 4 kB uplink") == [
      "uplink with a burst of 4000 bytes needs a rate of 19.512196 Mbit/s.",
      "A rate of 19.512195 Mbit/s drops 1 of 7 packets:",
      table_top,
      "3 205 1500 0.000003125",
    ]
    expect answers("19.512196 Mbit/s uplink")[0].ends_with("needs a burst of 4000 bytes.")
    expect answers("19.512195 Mbit/s uplink")[0].ends_with("needs a burst of 4001 bytes.")
  })
}

test "a burst may pass at no rate, or at any" with scenarios {
  with_samples(() => {
    expect answers("burst 1000 bytes") == [
      "uplink with a burst of 1000 bytes drops packets at every rate. It needs at least 1500 bytes.",
      "voice with a burst of 1000 bytes needs a rate of 0 bit/s.",
    ]
  })
}

test "a burst has to hold the packets that arrive together" with scenarios {
  with_samples(() => {
    write_file("pair.txt", "0 1000\n0 1000\n10 500\n")
    expect answers("burst 1.5kB\nburst 2 kB", "pair.txt") == [
      "pair with a burst of 1500 bytes drops packets at every rate. It needs at least 2000 bytes.",
      "pair with a burst of 2000 bytes needs a rate of 400 Mbit/s.",
      "A rate of 399.999999 Mbit/s drops 1 of 3 packets:",
      table_top,
      "3 10 500 0.00000125",
    ]
  })
}

test "over days, one bit per second is many bytes" with scenarios {
  with_samples(() => {
    write_file("slow.txt", "0 100000\n259200000000 100000\n")
    expect answers("burst 100 kB", "slow.txt") == [
      "slow with a burst of 100000 bytes needs a rate of 4 bit/s.",
      "A rate of 3 bit/s drops 1 of 2 packets:",
      table_top,
      "2 259200000000 100000 2800",
    ]
  })
}

test "check lists and counts what a policer drops" with scenarios {
  with_samples(() => {
    expect answers("check 10 Mbit/s 1.5 KiB uplink") == [
      "uplink at 10 Mbit/s with a burst of 1536 bytes drops 4 of 7 packets.",
      "That's 6000 of 9064 bytes, and at most 2 packets in a row.",
      table_top,
      "2 100 1500 1339",
      "3 205 1500 1207.75",
      "6 20101 1500 1337.75",
      "7 20206 1500 1206.5",
    ]
  })
}

test "check says how far the burst could shrink" with scenarios {
  with_samples(() => {
    expect answers("check 10Mbps 5KiB uplink") == [
      "uplink at 10 Mbit/s with a burst of 5120 bytes passes every packet, with 876 bytes to spare.",
    ]
    expect answers("check 10 Mbit/s 4244 B uplink") == [
      "uplink at 10 Mbit/s with a burst of 4244 bytes passes every packet, with 0 bytes to spare.",
    ]
    expect answers("check 10 Mbit/s 4243 B uplink") == [
      "uplink at 10 Mbit/s with a burst of 4243 bytes drops 1 of 7 packets.",
      "That's 1500 of 9064 bytes, and at most 1 packet in a row.",
      table_top,
      "3 205 1500 0.75",
    ]
  })
}

test "a burst of nothing drops everything, which isn't a failure" with scenarios {
  with_samples(() => {
    expect answers("check 80 kbit/s 0 B voice") == [
      "voice at 80 kbit/s with a burst of 0 bytes drops 5 of 5 packets.",
      "That's 1000 of 1000 bytes, and at most 5 packets in a row.",
      table_top,
      "1 0 200 200",
      "2 20000 200 200",
      "3 59000 200 200",
      "4 60000 200 200",
      "5 80000 200 200",
    ]
  })
}

test "a malformed burst or check is reported, and the rest are answered" with scenarios {
  (line, reason) = each(malformed)
  with_samples(() => {
    ran = run_lines("\n{line}\n10 Mbit/s voice\n")
    expect (ran.exit_code, ran.stdout) == (1, voice_report)
    expect ran.stderr.starts_with("burst: line 2: {reason}") and ran.stderr.lines().size == 1
  })
}

test "an amount that's refused is called a rate or a size" with scenarios {
  lines = [
    "1.5 bit/s",
    "18446744073709551616 bps",
    "burst 1.2.3 KB",
    "burst 18446744073709551616 B",
    "check 1.5 bps 0.5 B",
  ]

  with_samples(() => {
    expect run_command("voice.txt", input: lines.join("\n")) == CommandResult {
      exit_code: 1,
      stderr: """
        burst: line 1: the rate must be a whole number of bits per second
        burst: line 2: the rate must be below 2^64 bits per second
        burst: line 3: a size starts with a number, such as 4 or 1.5
        burst: line 4: the size must be below 2^64 bytes
        burst: line 5: the rate must be a whole number of bits per second

        """,
    }
  })
}
