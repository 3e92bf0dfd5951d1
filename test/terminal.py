#!/usr/bin/env python3
# Drives the built program, $PROGRAM, on a real terminal.
import os
import pty
import signal
import termios
import time

PACKETS = 500_000
INTERRUPTED = b"Interrupted, so this answer is incomplete."
UP, HOME, DELETE = b"\x1b[A", b"\x01", b"\x04"


class Session:
    def __init__(self, command='exec "$PROGRAM" steady.txt', term="xterm"):
        self.unread = b""
        self.pid, self.terminal = pty.fork()
        if self.pid == 0:
            os.execve("/bin/sh", ["sh", "-c", command], {**os.environ, "TERM": term})

    def press(self, keys, expected):
        """Types the keys, and returns what's printed before the expected text."""
        os.write(self.terminal, keys)
        while expected not in self.unread:
            self.unread += os.read(self.terminal, 65536)
        before, _, self.unread = self.unread.partition(expected)
        return before

    def quit(self):
        shown = self.press(b"quit\r", b"\n")
        assert os.waitpid(self.pid, 0)[1] == 0
        return shown


def write_steady_trace(path, packets):
    with open(path, "w") as trace:
        trace.writelines(f"{i * 1000} 1500\n" for i in range(packets))


def ctrl_c_stops_a_list_and_keeps_the_history():
    shell = Session()
    shell.press(b"", b"rate>")
    shell.press(b"1 Gbi\t st\t\r", b"drops 500000 of 500000 packets")
    rows = shell.press(b"\x03", INTERRUPTED)
    assert rows.count(b"\n") < PACKETS

    # A second Ctrl-C, before the first has taken effect, doesn't end the session. Nothing reads the
    # terminal here, so the program is stuck in a print.
    shell.press(b"", b"rate>")
    shell.press(UP + b"\r", b"shortfall (bytes)")
    for _ in range(2):
        time.sleep(0.5)
        os.kill(shell.pid, signal.SIGINT)
    shell.press(b"", INTERRUPTED)

    shell.press(b"", b"rate>")
    shell.press(UP + HOME + DELETE + b"0\r", b"steady at 0 bit/s needs a burst of 750000000 bytes.")

    shell.press(b"", b"rate>")
    shell.quit()


def ctrl_c_stops_a_list_on_a_dumb_terminal():
    shell = Session(term="dumb")
    shell.press(b"1 Gbit/s\r", b"drops 500000 of 500000 packets")
    rows = shell.press(b"\x03", INTERRUPTED)
    assert rows.count(b"\n") < PACKETS

    shell.press(b"0 bit/s\r", b"steady at 0 bit/s needs a burst of 750000000 bytes.")
    shell.quit()


def ctrl_c_ends_piped_commands_and_says_interrupted():
    shell = Session('echo "1 Gbit/s" > commands; exec "$PROGRAM" steady.txt < commands')
    shell.press(b"", b"drops 500000 of 500000 packets")
    rows = shell.press(b"\x03", b"\n" + INTERRUPTED)
    assert rows.count(b"\n") < PACKETS
    assert os.waitpid(shell.pid, 0)[1] == signal.SIGINT


def interrupted_is_shown_even_if_ctrl_c_ends_the_relay():
    shell = Session('trap : INT; "$PROGRAM" steady.txt | cat')
    shell.press(b"1 Gbit/s\r", b"drops 500000 of 500000 packets")
    shell.press(b"\x03", INTERRUPTED)
    shell.press(b"quit\r", b"quit")

    # A pipeline's exit code is that of its last program.
    assert os.waitstatus_to_exitcode(os.waitpid(shell.pid, 0)[1]) == 128 + signal.SIGINT


REPORT = (
    b"link at 1 Mbit/s needs a burst of 2988 bytes.\r\n"
    b"A burst of 2987 bytes drops 1 of 2 packets:\r\n"
    b"  packet  time (us)  size (bytes)  shortfall (bytes)\r\n"
    b"       2        100          1500  0.5\r\n"
)

# Passes on each line a little late, as tee does.
RELAY = 'while IFS= read -r line; do sleep 0.05; printf "%s\\n" "$line"; done'


def each_line_starts_at_the_margin(redirections, term):
    """A terminal adds no CR to what another program prints while the prompt is open."""
    shell = Session(f'"$PROGRAM" link.txt {redirections}', term)
    shell.press(b"", b"type help.")
    shown = shell.press(b"1 Mbit/s\r", b"0.5") + b"0.5" + shell.press(b"", b"\n") + b"\n"
    assert shown.endswith(REPORT), (redirections, term, shown)
    shell.quit()


def the_prompt_stays_when_answers_go_to_a_file():
    shell = Session('exec "$PROGRAM" link.txt > answers')
    shell.press(b"", b"rate>")
    shell.press(b"1 Mbi\t\r", b"1 Mbit/s")
    shell.quit()
    with open("answers", "rb") as answers:
        assert answers.read().endswith(REPORT.replace(b"\r", b""))


def assert_rows_are_whole_and_in_order(rows):
    for i, row in enumerate(rows):
        assert row.split() == [b"%d" % (i + 1), b"%d" % (i * 1000), b"1500", b"1"]


def ctrl_c_stops_a_list_that_goes_to_a_file():
    # Nothing holds up a list that goes to a file, so it has to be long enough to catch.
    write_steady_trace("long.txt", 3_000_000)
    shell = Session('exec "$PROGRAM" long.txt > list')
    shell.press(b"", b"rate>")
    shown = shell.press(b"1 Gbit/s\r", b"\n")
    while os.path.getsize("list") < 4096:
        time.sleep(0.001)
    shown += shell.press(b"\x03", b"rate>")
    shown += shell.press(b"traces\r", b"\n")
    shown += shell.press(b"", b"rate>")
    shown += shell.quit()
    assert b"Interrupted" not in shown

    with open("list", "rb") as answers:
        lines = answers.read().splitlines()
    summary = b"long: 3,000,000 packets, 4,500,000,000 bytes over 2,999,999,000 us"
    assert lines[-3:] == [b"", INTERRUPTED, summary]
    assert_rows_are_whole_and_in_order(lines[5:-3])


def an_answer_that_cannot_be_written_ends_the_session(term):
    # The limit is in blocks of 512 bytes. The shell stays, so that the terminal can be looked at.
    shell = Session('ulimit -f 2; "$PROGRAM" steady.txt > cut; echo "code $?"; read line', term)
    if term != "dumb":
        shell.press(b"", b"rate>")
    shell.press(b"1 Gbit/s\r", b"burst: standard output: ")
    assert shell.press(b"", b"code 101") == b"it's too large\r\n"

    modes = termios.ECHO | termios.ICANON | termios.ISIG
    assert termios.tcgetattr(shell.terminal)[3] & modes == modes
    shell.quit()


def start_a_list_through(tee):
    """The shell outlives Ctrl-C, and shows the program's exit code."""
    job = f'{{ trap : INT; "$PROGRAM" steady.txt; echo "code $?" >&2; }} | {tee} log'
    shell = Session(f"trap : INT; {job}; sleep 1")
    shell.press(b"1 Gbit/s\r", b"drops 500000 of 500000 packets")
    return shell


def no_command_is_taken_after_one_that_a_dead_tee_lost():
    shell = start_a_list_through("tee")
    shell.press(b"\x03", INTERRUPTED)
    time.sleep(0.5)
    assert b"burst:" not in shell.press(b"traces\rnonsense\r", b"code 141")
    os.waitpid(shell.pid, 0)


def the_session_goes_on_if_tee_outlives_ctrl_c():
    summary = b"steady: 500,000 packets, 750,000,000 bytes over 499,999,000 us"
    shell = start_a_list_through("tee -i")
    shell.press(b"\x03", INTERRUPTED)
    shell.press(b"traces\r", summary)
    shell.press(b"quit\r", b"code 0")
    os.waitpid(shell.pid, 0)
    with open("log", "rb") as log:
        lines = log.read().splitlines()
    assert lines[-3:] == [b"", INTERRUPTED, summary]
    assert_rows_are_whole_and_in_order(lines[5:-3])


def a_tee_that_gets_the_errors_too_shows_interrupted_twice():
    shell = Session('trap : INT; "$PROGRAM" steady.txt 2>&1 | tee -i log')
    shell.press(b"1 Gbit/s\r", b"drops 500000 of 500000 packets")
    shell.press(b"\x03", INTERRUPTED)
    shell.press(b"", INTERRUPTED)
    shell.quit()


with open("link.txt", "w") as trace:
    trace.write("0 1500\n100 1500\n")

write_steady_trace("steady.txt", PACKETS)

signal.alarm(60)
ctrl_c_stops_a_list_and_keeps_the_history()
ctrl_c_stops_a_list_on_a_dumb_terminal()
ctrl_c_ends_piped_commands_and_says_interrupted()
interrupted_is_shown_even_if_ctrl_c_ends_the_relay()
the_prompt_stays_when_answers_go_to_a_file()
ctrl_c_stops_a_list_that_goes_to_a_file()
no_command_is_taken_after_one_that_a_dead_tee_lost()
the_session_goes_on_if_tee_outlives_ctrl_c()
a_tee_that_gets_the_errors_too_shows_interrupted_twice()
for term in ["xterm", "dumb"]:
    an_answer_that_cannot_be_written_ends_the_session(term)
    for errors in ["", "2>&1", "2> errors"]:
        for output in ["", f"| {RELAY}"]:
            each_line_starts_at_the_margin(f"{errors} {output}", term)
