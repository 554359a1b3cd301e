#!/usr/bin/env python3
"""Watches the built program, $PROGRAM, on a real terminal, and checks the colors that it sends."""
import fcntl
import os
import pty
import re
import select
import signal
import struct
import subprocess
import termios
import time

PROGRAM = os.environ["PROGRAM"]
TOKEN = re.compile(r"\x1b\[(38|48);2;(\d+);(\d+);(\d+)m|\x1b\[0m|(.)")
FRAME = re.compile(r"\x1b7(.*?)\x1b8", re.S)
LINE = re.compile(r"\x1b\[(\d+)H(.*?)(?:\x1b\[K)?\n")


def start(columns, rows, has_full_color=True, options=()):
    """Returns the running program, and our end of its terminal."""
    ours, theirs = pty.openpty()
    fcntl.ioctl(theirs, termios.TIOCSWINSZ, struct.pack("HHHH", rows, columns, 0, 0))
    modes = termios.tcgetattr(theirs)
    modes[3] &= ~termios.ECHO  # The echo could land in the middle of a frame.
    termios.tcsetattr(theirs, termios.TCSANOW, modes)
    settings = {"TERM": "xterm-256color", "COLORTERM": "truecolor" if has_full_color else ""}
    command = [PROGRAM, "--seed", "7", *options]
    process = subprocess.Popen(command, stdin=theirs, stdout=theirs, stderr=theirs, env=settings)
    os.close(theirs)
    return process, ours


def read(terminal):
    try:
        return os.read(terminal, 1 << 16)
    except OSError:  # This is how Linux says that the program has closed its terminal.
        return b""


def watch(
    columns, rows, frames_before_dawn, has_full_color=True, on_frames=lambda count: None, options=()
):
    """Types `dawn` after that many frames, and returns the exit code and all that was printed.

    Until then, `on_frames` is told after each read how many frames have come so far.
    """
    process, ours = start(columns, rows, has_full_color, options)
    output, count, has_typed = bytearray(), 0, False
    while chunk := read(ours):
        output += chunk
        if has_typed:
            continue
        count += output[-len(chunk) - 1 :].count(b"\x1b8")  # A frame's end can span two reads.
        on_frames(count)
        if count >= frames_before_dawn:
            os.write(ours, b"dawn\n")
            has_typed = True
    return process.wait(), output.decode().replace("\r\n", "\n")


def printed(output, rows):
    """Each line of the picture that was sent, with its row."""
    lines = [found for frame in FRAME.findall(output) for found in LINE.findall(frame)]
    return [(int(number) - 1, line) for number, line in lines if int(number) <= rows]


def levels(line):
    """The red, green and blue of each cell's text and background, as they appear."""
    colors, found = {}, []
    for layer, red, green, blue, char in TOKEN.findall(line):
        if layer:
            colors[layer] = [int(red), int(green), int(blue)]
        elif char:
            found += colors["48" if char == " " else "38"] + colors["48"]
    return found


# The first stroke and sprite, and then a skip to dawn.
code, output = watch(80, 24, 150)
assert code == 0, code
shown = [None] * 21
for row, line in printed(output, 21):
    if shown[row]:
        pairs = zip(levels(shown[row]), levels(line), strict=True)
        assert max(abs(before - after) for before, after in pairs) <= 20, row
    shown[row] = line

piped = subprocess.run(
    [PROGRAM, "--seed", "7", "--color", "full"], input=b"", capture_output=True, check=True
)
painting = piped.stdout.decode().splitlines()
assert shown == painting[:21]
assert output.endswith("\n".join(painting[21:]) + "\n")

# A terminal that stops reading for four seconds gets the very same frames, and none in a rush.
times = {}


def stall_once(count):
    if count >= 60 and "woke" not in times:
        time.sleep(4)
        times["woke"] = time.monotonic()
    if count >= 150:
        times.setdefault("done", time.monotonic())


code, stalled = watch(80, 24, 150, on_frames=stall_once)
assert code == 0, code
assert FRAME.findall(stalled)[:150] == FRAME.findall(output)[:150]

# Ninety frames take 4.5 seconds, less the few that the terminal's buffer held.
assert times["done"] - times["woke"] >= 3, times

# After Ctrl-C, a slow terminal has time to take the last picture. A pause leaves a gap between
# frames, so that it's this picture that is held up.
process, ours = start(200, 55)
os.write(ours, b"\n")
output = b""
while not output.endswith(b"\x1b8") or select.select([ours], [], [], 0.2)[0]:
    assert process.poll() is None
    output += read(ours)
process.send_signal(signal.SIGINT)
time.sleep(2.5)
while chunk := read(ours):
    output += chunk
ending = b"s of red \r\nOne Second of Red, no. 7, 200 by 52\r\n"
assert process.wait() == -signal.SIGINT and output.endswith(ending), output[-200:]

# A terminal that's larger than the largest picture, and one that's too small for any.
code, output = watch(600, 200, 3)
assert code == 0 and output.endswith("of red\n"), code
code, output = watch(39, 24, 1)
assert code == 2 and "at least 40 columns" in output, output

# The largest picture again, on a terminal with 256 colors. It ends as the one that a pipe prints.
code, output = watch(600, 200, 3, has_full_color=False)
assert code == 0, code
shown = [None] * 150
for row, line in printed(output, 150):
    shown[row] = line

options = ["--seed", "7", "--columns", "500", "--rows", "150", "--color", "basic"]
piped = subprocess.run([PROGRAM, *options], input=b"", capture_output=True, check=True)
assert shown == piped.stdout.decode().splitlines()[:150]

# And at the highest speed, where 27 frames reach the first sprite's fullest. It ends the same way.
code, output = watch(600, 200, 27, options=["--speed", "6"])
assert code == 0 and "0h 24m of night" in output, code
for row, line in printed(output, 150):
    shown[row] = line

options[-1] = "full"
piped = subprocess.run([PROGRAM, *options], input=b"", capture_output=True, check=True)
assert shown == piped.stdout.decode().splitlines()[:150]
