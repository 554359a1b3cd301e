#!/usr/bin/env python3
"""Has the built program, $PROGRAM, write real files, and reads them with another PNG decoder."""
import itertools
import os
import re
import resource
import signal
import struct
import subprocess
import tempfile
import time
import zlib

PROGRAM = os.path.abspath(os.environ["PROGRAM"])
SMALL = [PROGRAM, "--seed", "7", "--columns", "40", "--rows", "12"]
TITLE = "One Second of Red, no. 7, 40 by 12"
LARGEST = [PROGRAM, "--seed", "7", "--columns", "500", "--rows", "150", "--color", "full"]
TOKEN = re.compile(r"\x1b\[38;2;(\d+);(\d+);(\d+)m|\x1b\[[\d;]*m|(.)")
DOT_PLACES = [(0, 0), (0, 1), (0, 2), (1, 0), (1, 1), (1, 2), (0, 3), (1, 3)]


def run(command, typed="", **options):
    return subprocess.run(command, input=typed, capture_output=True, encoding="utf-8", **options)


def read(name):
    with open(name, "rb") as file:
        return file.read()


def decode(png):
    """Returns the width, and each row as it's stored."""
    assert png[:8] == b"\x89PNG\r\n\x1a\n"
    at, chunks = 8, {}
    while at < len(png):
        end = at + 8 + int.from_bytes(png[at : at + 4], "big")
        assert zlib.crc32(png[at + 4 : end]) == int.from_bytes(png[end : end + 4], "big")
        chunks[png[at + 4 : at + 8]] = png[at + 8 : end]
        at = end + 4
    assert list(chunks) == [b"IHDR", b"IDAT", b"IEND"]
    width, height, *kind = struct.unpack(">IIBBBBB", chunks[b"IHDR"])
    stored, stride = zlib.decompress(chunks[b"IDAT"]), 1 + 3 * width
    assert kind == [8, 2, 0, 0, 0] and len(stored) == height * stride
    return width, [stored[at : at + stride] for at in range(0, len(stored), stride)]


def colors(row):
    assert row[0] == 1  # Each level is a difference from the pixel on its left.
    levels = [[total % 256 for total in itertools.accumulate(row[at::3])] for at in (1, 2, 3)]
    return list(zip(*levels))


def printed_dots(line):
    """The column, the row within the line, and the color of each dot."""
    column = 0
    for red, green, blue, char in TOKEN.findall(line):
        if red:
            color = (int(red), int(green), int(blue))
        elif char:
            for bit, (x, y) in enumerate(DOT_PLACES):
                if "⠁" <= char <= "⣿" and ord(char) >> bit & 1:
                    yield 2 * column + x, y, color
            column += 1


def the_largest_image_is_quick_and_has_every_dot():
    started = time.monotonic()
    result = run([*LARGEST, "--save", "night.png"], check=True)
    assert time.monotonic() - started < 10
    width, rows = decode(read("night.png"))
    assert (width, len(rows)) == (4000, 2448)
    count = 0
    for row, line in enumerate(result.stdout.splitlines()[:150]):
        middles = {y: colors(rows[16 * row + y]) for y in range(16) if y % 4 in (1, 2)}
        for x, y, color in printed_dots(line):
            count += 1
            for down in (1, 2):
                assert middles[4 * y + down][4 * x + 1 : 4 * x + 3] == [color, color]
    assert count > 10_000, count


def a_link_or_a_folder_takes_a_name():
    os.symlink("../gone", "red-7-40x12-0h00m.png")
    os.mkdir("red-7-40x12-0h00m-2.png")
    result = run([*SMALL, "--save", "red-7-40x12-0h00m.png"])
    assert (result.returncode, result.stdout) == (2, "") and "0h00m.png" in result.stderr, result
    result = run(SMALL, "k\nq\n")
    assert (result.returncode, result.stderr) == (0, f"kept red-7-40x12-0h00m-3.png\n{TITLE}\n"), result
    assert len(os.listdir()) == 3 and not os.path.exists("../gone")


def save_reaches_any_folder():
    os.mkdir("work")
    for name in ["../beside.png", os.path.abspath("whole.png")]:
        run([*SMALL, "--save", name], cwd="work", check=True)
    assert read("beside.png") == read("whole.png") and not os.listdir("work")


def runs_that_keep_at_once_each_get_a_file():
    pipe = subprocess.PIPE
    runs = [subprocess.Popen(SMALL, stdin=pipe, stderr=pipe) for _ in range(6)]
    for each in runs:
        each.stdin.write(b"k\nk\nk\nq\n")
        each.stdin.flush()
    said = [each.communicate()[1].decode().splitlines() for each in runs]
    names = [line[5:] for lines in said for line in lines[:-1]]
    assert all(each.returncode == 0 for each in runs) and all(lines[-1] == TITLE for lines in said)
    assert len(names) == 18 and sorted(names) == sorted(os.listdir())
    assert len({read(name) for name in names}) == 1


def a_write_that_fails_halfway_leaves_nothing():
    def limit():
        resource.setrlimit(resource.RLIMIT_FSIZE, (1000, 1000))

    result = run([*SMALL, "--save", "night.png"], "k\n", preexec_fn=limit)
    assert result.returncode == 1 and result.stdout == run(SMALL).stdout, result
    assert "0h00m.png" in result.stderr and "night.png" in result.stderr and not os.listdir()


def ctrl_c_after_the_caption_still_saves_nothing():
    command = [*LARGEST, "--save", "night.png"]
    with subprocess.Popen(command, stdin=subprocess.DEVNULL, stdout=subprocess.PIPE) as process:
        while not process.stdout.readline().endswith(b"s of red\n"):
            assert process.poll() is None
        process.send_signal(signal.SIGINT)
        assert process.wait() == -signal.SIGINT and not os.listdir()


for check in [
    the_largest_image_is_quick_and_has_every_dot,
    a_link_or_a_folder_takes_a_name,
    save_reaches_any_folder,
    runs_that_keep_at_once_each_get_a_file,
    a_write_that_fails_halfway_leaves_nothing,
    ctrl_c_after_the_caption_still_saves_nothing,
]:
    with tempfile.TemporaryDirectory() as folder:
        os.chdir(folder)
        check()
