#!/usr/bin/env python3
"""Checks that Ctrl-C ends the built program, $PROGRAM, on a terminal that never reads again."""
import os
import pty
import signal
import subprocess
import time

COMMAND = [os.environ["PROGRAM"], "--seed", "7", "--color", "full"]


def interrupt_when_stalled(stderr=None):
    ours, theirs = pty.openpty()
    settings = {"TERM": "xterm-256color"}
    process = subprocess.Popen(
        COMMAND, stdin=theirs, stdout=theirs, stderr=stderr or theirs, env=settings
    )
    try:
        while b"of night" not in os.read(ours, 1 << 16):
            assert process.poll() is None
        time.sleep(3)  # A few frames fill the terminal's buffer.
        process.send_signal(signal.SIGINT)
        assert process.wait(timeout=8) == -signal.SIGINT
    finally:
        process.kill()
    return process


interrupt_when_stalled()

# If standard error is elsewhere, it still gets the title.
said = interrupt_when_stalled(stderr=subprocess.PIPE).stderr.readline()
assert said == b"One Second of Red, no. 7, 80 by 21\n", said
