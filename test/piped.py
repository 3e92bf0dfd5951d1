#!/usr/bin/env python3
# Sends Ctrl-C to the built program, $PROGRAM, while it reads its commands from a pipe.
import os
import signal
import subprocess
import time
from subprocess import PIPE

PACKETS = 500_000
INTERRUPTED = b"Interrupted, so this answer is incomplete.\n"
LONG_ANSWERS = [b"1 Gbit/s\n", b"burst 1500 B\n", b"check 1 Gbit/s 1 kB\n"]


def start(commands, script='exec "$PROGRAM" steady.txt'):
    """Returns once the first line is printed. Nothing reads the rest, so a long answer stalls."""
    job = subprocess.Popen(
        ["sh", "-c", script], stdin=PIPE, stdout=PIPE, stderr=PIPE, bufsize=0,
        start_new_session=True, preexec_fn=lambda: signal.signal(signal.SIGINT, signal.SIG_DFL),
    )
    job.stdin.write(commands)
    assert job.stdout.readline().startswith(b"steady")
    return job


def ctrl_c(job):
    """A terminal sends it to every program of the pipeline."""
    os.killpg(job.pid, signal.SIGINT)


def an_answer_says_that_it_is_incomplete(command):
    job = start(command + b"traces\n")
    ctrl_c(job)
    assert job.wait() == -signal.SIGINT
    assert job.stderr.read() == INTERRUPTED

    rest = job.stdout.read()
    assert rest.endswith(b"\n") and rest.count(b"\n") < PACKETS // 2 and b"steady:" not in rest


def it_says_so_even_if_ctrl_c_ends_the_reader():
    job = start(LONG_ANSWERS[0], '"$PROGRAM" steady.txt | cat')
    ctrl_c(job)
    assert job.stderr.read() == INTERRUPTED
    job.wait()


def between_answers_it_only_ends_the_program():
    job = start(b"traces\n")
    time.sleep(1)
    ctrl_c(job)
    assert job.wait() == -signal.SIGINT
    assert job.stderr.read() == b""


def it_is_a_failure_even_if_ctrl_c_ends_the_input():
    job = start(b"traces\n")
    ctrl_c(job)
    job.stdin.close()
    assert job.wait() == -signal.SIGINT


def a_background_job_ignores_it():
    job = start(LONG_ANSWERS[0], 'trap "" INT; exec "$PROGRAM" steady.txt')
    ctrl_c(job)
    rest, errors = job.communicate()
    assert (job.returncode, errors, rest.count(b"\n")) == (0, b"", PACKETS + 3)


def a_reader_that_leaves_is_not_ctrl_c():
    job = start(LONG_ANSWERS[0])
    job.stdout.close()
    assert job.wait() == -signal.SIGPIPE
    assert job.stderr.read() == b""


with open("steady.txt", "w") as trace:
    trace.writelines(f"{i * 1000} 1500\n" for i in range(PACKETS))

signal.alarm(60)
for command in LONG_ANSWERS:
    an_answer_says_that_it_is_incomplete(command)
it_says_so_even_if_ctrl_c_ends_the_reader()
between_answers_it_only_ends_the_program()
it_is_a_failure_even_if_ctrl_c_ends_the_input()
a_background_job_ignores_it()
a_reader_that_leaves_is_not_ctrl_c()
