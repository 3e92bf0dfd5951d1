// Sessions on a terminal, with the prompt or without it.
import server/scenarios {
  CommandResult, HostProcess, becomes_true, run_command, start_command, write_file,
}
import ../main { with_samples }
import ./helpers { malformed, pane, press, screen, voice_report }

const up = "\u{1b}[A"
const left = "\u{1b}[D"
const ctrl_a = "\u{1}"
const ctrl_c = "\u{3}"
const ctrl_d = "\u{4}"
const ctrl_r = "\u{12}"

fn at_prompt(scene: fn(HostProcess)) {
  with_samples(() => {
    shell = start_command("uplink.csv voice.txt", has_terminal: true)
    press(shell, "", "rate>")
    scene(shell)
  })
}

fn shows_red(shell: HostProcess) -> Bool {
  drawn = pane(shell)
  List.filled_by(24, row => drawn.row(row)).any(runs => runs.any(run => run.style.color is :red))
}

const long_name = "core router 7, port 12, from Monday to Friday"

const widest_report = """
  core router 7, port 12, from Monday to Friday at 999.999999999 Gbit/s needs a burst of 18446744073709426616 bytes.
  A burst of 18446744073709426615 bytes drops 1 of 2 packets:
    packet             time (us)          size (bytes)  shortfall (bytes)
         2  18446744073709551615  18446744073709301615  0.000000125

  """

test "an earlier rate can be recalled and edited" with scenarios {
  at_prompt(shell => {
    press(shell, "10 Mbit/s uplink\r", "uplink at 10 Mbit/s needs a burst of 4244 bytes.")
    press(shell, "{up}{ctrl_a}1\r", "uplink at 110 Mbit/s needs a burst of 1682 bytes.")
  })
}

test "Ctrl-R finds an earlier command, and Enter runs it again" with scenarios {
  answer = "uplink with a burst of 4000 bytes needs a rate of 19.512196 Mbit/s."
  at_prompt(shell => {
    press(shell, "burst 4 kB uplink\r", answer)
    press(shell, "80 kbit/s voice\r", "voice at 80 kbit/s")
    shell.type_text("{ctrl_r}bur\r")
    expect becomes_true(1s, () => shell.stdout().count(answer) == 2)
  })
}

test "Enter is refused until the whole line is valid" with scenarios {
  at_prompt(shell => {
    press(shell, "10\r", "the rate needs a unit")
    press(shell, " Mbit/s x{left}\r", "no trace is named \"x\"")
    expect not screen(shell).contains("needs a burst")
    press(shell, "{ctrl_d}\r", "voice at 10 Mbit/s needs a burst of 200 bytes.")
  })
}

test "Enter is refused for a malformed burst or check" with scenarios {
  (line, reason) = each(malformed)
  at_prompt(shell => {
    press(shell, "{line}\r", reason)
    expect not screen(shell).contains("with a burst of")
  })
}

test "Tab completes a unit and a trace's name" with scenarios {
  at_prompt(shell => {
    press(shell, "10 G\t\t", "GB/s")
    press(shell, "{ctrl_c}10 Mbi\t v\t", "rate> 10 Mbit/s voice")
    press(shell, "\r", "voice at 10 Mbit/s needs a burst of 200 bytes.")
  })
}

test "burst and check complete, and can be recalled" with scenarios {
  at_prompt(shell => {
    press(shell, "bu\t 1 Ki\t v\t", "rate> burst 1 KiB voice")
    press(shell, "\r", "voice with a burst of 1024 bytes needs a rate of 0 bit/s.")
    press(shell, "ch\t 10 Mbi\t 5 by\t u\t", "rate> check 10 Mbit/s 5 bytes uplink")
    press(shell, "\r", "uplink at 10 Mbit/s with a burst of 5 bytes drops 7 of 7 packets.")
    press(shell, "{up}{left.repeat(13)}000\r", "5000 bytes passes every packet")
  })
}

test "a mistake turns red before Enter is pressed" with scenarios {
  at_prompt(shell => {
    press(shell, "10 M", "rate> 10 M")
    expect not shows_red(shell)
    press(shell, "x", "rate> 10 Mx")
    expect shows_red(shell)
  })
}

test "an unfinished check isn't red, but a mistake in it is" with scenarios {
  at_prompt(shell => {
    press(shell, "check 10 Mbit/s 4 K", "rate> check 10 Mbit/s 4 K")
    expect not shows_red(shell)
    press(shell, "B", "4 KB")
    expect shows_red(shell)
  })
}

test "Ctrl-C discards the line, and Ctrl-D or quit leaves" with scenarios {
  at_prompt(shell => {
    press(shell, "99{ctrl_c}", "rate> 99")
    press(shell, "1 Mbit/s voice\r", "voice at 1 Mbit/s")
    shell.type_text(each("{ctrl_d}", "quit\r"))
    expect shell.wait_for_exit(1s) == 0
  })
}

test "the prompt and a pipe both give the whole answer, however wide" with scenarios {
  contents = "18446744073709551614 250000\n18446744073709551615 18446744073709301615\n"
  line = "999.999999999 Gbit/s {long_name}"
  with_samples(() => {
    write_file("wide.txt", "0 1")
    write_file(long_name, contents)
    arguments = "wide.txt '{long_name}'"
    expect run_command(arguments, input: line) == CommandResult { stdout: widest_report }

    shell = start_command(arguments, has_terminal: true)
    press(shell, "", "rate>")
    press(shell, "{line}\r", "0.000000125")
    expect shell.stdout().contains(widest_report)
  })
}

test "a dumb terminal gets plain lines" with scenarios {
  with_samples(() => {
    shell = start_command("TERM=dumb voice.txt", has_terminal: true)
    shell.type_text("10 Mbit/s\rquit\r")
    expect shell.wait_for_exit(1s) == 0
    expect shell.stdout().contains("voice at 10 Mbit/s needs a burst of 200 bytes.")
  })
}

test "a malformed line on a dumb terminal is reported, and the next is answered" with scenarios {
  with_samples(() => {
    shell = start_command("TERM=dumb uplink.csv", has_terminal: true)
    press(shell, "10\r", "burst: line 1: the rate needs a unit, such as Mbit/s")
    press(shell, "10 Mbit/s\r", "uplink at 10 Mbit/s needs a burst of 4244 bytes.")
    shell.type_text("quit\r")
    expect shell.wait_for_exit(1s) == 1
  })
}

test "a typed session ends quietly at the first answer that nobody reads" with scenarios {
  line = each("10 Mbit/s", "burst 4 kB", "check 1 bps 1 B", "traces", "help")
  with_samples(() => {
    shell = start_command("voice.txt", has_piped_output: true, has_terminal: true)
    expect becomes_true(1s, () => shell.stdout().contains("type help."))
    shell.close_output()
    shell.type_text("{line}\r")
    expect shell.wait_for_exit(1s) == 141
    expect not shell.terminal_output().contains("burst:")
  })
}

test "piped rates are read even when there's a terminal" with scenarios {
  with_samples(() => {
    shell = start_command(
      "voice.txt",
      piped_input: "10 Mbit/s\n".bytes,
      has_piped_output: true,
      has_terminal: true,
    )
    expect shell.wait_for_exit(1s) == 0
    expect shell.stdout() == voice_report
  })
}
