#!/usr/bin/env python3
"""Gives the built program, $PROGRAM, lines that are far too long, and watches its memory and pace.

With --to-dawn it watches a whole night, which takes three minutes.
"""
import os
import pty
import re
import signal
import subprocess
import sys
import time

COMMAND = [os.environ["PROGRAM"], "--seed", "7"]
SPARE_KB = 16_000  # Runs differ a little, but a line that was kept would take hundreds of megabytes.


def peak_kb(process):
    """The most memory that it has used so far, or None once it has ended."""
    with open(f"/proc/{process.pid}/status") as status:
        found = re.search(r"VmHWM:\s*(\d+)", status.read())
    return found and int(found[1])


def peak_after_line(megabytes):
    pipe = subprocess.PIPE
    with subprocess.Popen(COMMAND, stdin=pipe, stdout=pipe, stderr=pipe) as process:
        for _ in range(megabytes):
            process.stdin.write(bytes(1_000_000))
        process.stdin.write(b"\n")
        process.stdin.flush()
        assert b"isn't a command" in process.stderr.readline()
        peak = peak_kb(process)
        title = b"One Second of Red, no. 7, 80 by 21\n"
        assert process.communicate(b"q\n") == (b"", title) and process.returncode == 0
    return peak


def read(terminal):
    try:
        return os.read(terminal, 1 << 16)
    except OSError:  # This is how Linux says that the program has closed its terminal.
        return b""


def watch(source, stop_at, max_kb):
    """Plays on a terminal, and presses Ctrl-C at these words, if any. Returns the seconds taken."""
    ours, theirs = pty.openpty()
    with open(source, "rb") as stdin:
        process = subprocess.Popen(COMMAND, stdin=stdin, stdout=theirs, env={"TERM": "xterm"})
    os.close(theirs)
    started, output = time.monotonic(), b""
    try:
        while not (stop_at and stop_at in output) and (chunk := read(ours)):
            output += chunk
            peak = peak_kb(process)
            assert peak is None or peak <= max_kb, (peak, max_kb)
        if stop_at:
            process.send_signal(signal.SIGINT)
        while chunk := read(ours):
            output += chunk
        assert process.wait() == (-signal.SIGINT if stop_at else 0)
        assert stop_at or output.endswith(b"9h 11m of night, 1.006s of red\r\n")
    finally:
        process.kill()
    return time.monotonic() - started


signal.signal(signal.SIGALRM, lambda *_: sys.exit("the night is held up"))
signal.alarm(300)

usual_kb, long_kb = peak_after_line(1), peak_after_line(300)
max_kb = usual_kb + SPARE_KB
assert long_kb <= max_kb, (usual_kb, long_kb)

# A line that never ends holds up neither the night nor Ctrl-C. This is five seconds into the night.
usual, flooded = [watch(source, b"0h 16m", max_kb) for source in ["/dev/null", "/dev/zero"]]
assert flooded <= usual * 1.25, (usual, flooded)

if "--to-dawn" in sys.argv:
    seconds = watch("/dev/zero", None, max_kb)
    assert 165 <= seconds <= 180, seconds
