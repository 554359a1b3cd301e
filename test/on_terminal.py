"""Runs the built program, $PROGRAM, on a real terminal, for the scripts that import this."""
import fcntl
import os
import pty
import re
import struct
import subprocess
import termios

NIGHT_7 = [os.environ["PROGRAM"], "--seed", "7"]
FRAME = re.compile(r"\x1b7(.*?)\x1b8", re.S)
LINE = re.compile(r"\x1b\[(\d+)H(.*?)(?:\x1b\[K)?\n")


def start(columns, rows, has_full_color=True, options=()):
    """Returns the running program, and our end of its terminal."""
    ours, theirs = pty.openpty()
    fcntl.ioctl(theirs, termios.TIOCSWINSZ, struct.pack("HHHH", rows, columns, 0, 0))
    modes = termios.tcgetattr(theirs)
    modes[3] &= ~termios.ECHO  # The echo could land in the middle of a frame.
    termios.tcsetattr(theirs, termios.TCSANOW, modes)
    settings = {"TERM": "xterm-256color", "COLORTERM": "truecolor" if has_full_color else ""}
    command = [*NIGHT_7, *options]
    process = subprocess.Popen(command, stdin=theirs, stdout=theirs, stderr=theirs, env=settings)
    os.close(theirs)
    return process, ours


def read(terminal):
    try:
        return os.read(terminal, 1 << 16)
    except OSError:  # This is how Linux says that the program has closed its terminal.
        return b""


def watch(
    columns, rows, frames_before_dawn, has_full_color=True, on_frames=lambda count: None, options=()
):
    """Types `dawn` after that many frames, and returns the exit code and all that was printed.

    Until then, `on_frames` is told after each read how many frames have come so far.
    """
    process, ours = start(columns, rows, has_full_color, options)
    output, count, has_typed = bytearray(), 0, False
    while chunk := read(ours):
        output += chunk
        if has_typed:
            continue
        count += output[-len(chunk) - 1 :].count(b"\x1b8")  # A frame's end can span two reads.
        on_frames(count)
        if count >= frames_before_dawn:
            os.write(ours, b"dawn\n")
            has_typed = True
    return process.wait(), output.decode().replace("\r\n", "\n")


def printed(output, rows):
    """Each line of the picture that was sent, with its row."""
    lines = [found for frame in FRAME.findall(output) for found in LINE.findall(frame)]
    return [(int(number) - 1, line) for number, line in lines if int(number) <= rows]


def last_picture(output, rows):
    """The line that each row was left with."""
    latest = dict(printed(output, rows))
    return [latest[row] for row in range(rows)]


def piped(*options):
    """The lines that a pipe gets: the finished painting, and its caption."""
    result = subprocess.run([*NIGHT_7, *options], input=b"", capture_output=True, check=True)
    return result.stdout.decode().splitlines()
