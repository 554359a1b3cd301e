#!/usr/bin/env python3
"""Watches the built program, $PROGRAM, on a real terminal, and checks the colors that it sends."""
import re

from on_terminal import piped, printed, watch

TOKEN = re.compile(r"\x1b\[(38|48);2;(\d+);(\d+);(\d+)m|\x1b\[0m|(.)")


def levels(line):
    """The red, green and blue of each cell's text and background, as they appear."""
    colors, found = {}, []
    for layer, red, green, blue, char in TOKEN.findall(line):
        if layer:
            colors[layer] = [int(red), int(green), int(blue)]
        elif char:
            found += colors["48" if char == " " else "38"] + colors["48"]
    return found


def the_first_sprite_and_a_skip_to_dawn_are_gentle_and_end_in_the_painting():
    code, output = watch(80, 24, 150)
    assert code == 0, code
    shown = [None] * 21
    for row, line in printed(output, 21):
        if shown[row]:
            pairs = zip(levels(shown[row]), levels(line), strict=True)
            assert max(abs(before - after) for before, after in pairs) <= 20, row
        shown[row] = line

    painting = piped("--color", "full")
    assert shown == painting[:21]
    assert output.endswith("\n".join(painting[21:]) + "\n")


def a_terminal_that_is_too_small_is_refused():
    code, output = watch(39, 24, 1)
    assert code == 2 and "at least 40 columns" in output, output


for check in [
    the_first_sprite_and_a_skip_to_dawn_are_gentle_and_end_in_the_painting,
    a_terminal_that_is_too_small_is_refused,
]:
    check()
