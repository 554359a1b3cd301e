#!/usr/bin/env python3
"""Plays the largest picture with the built program, $PROGRAM, on a terminal that's larger still."""
from on_terminal import last_picture, piped, watch


def painting(color):
    return piped("--columns", "500", "--rows", "150", "--color", color)[:150]


def it_ends_with_its_caption():
    code, output = watch(600, 200, 3)
    assert code == 0 and output.endswith("of red\n"), code


def with_256_colors_it_ends_as_in_a_pipe():
    code, output = watch(600, 200, 3, has_full_color=False)
    assert code == 0, code
    assert last_picture(output, 150) == painting("basic")


def at_the_highest_speed_it_ends_as_in_a_pipe():
    # 27 frames reach the first sprite's fullest.
    code, output = watch(600, 200, 27, options=["--speed", "6"])
    assert code == 0 and "0h 24m of night" in output, code
    assert last_picture(output, 150) == painting("full")


for check in [
    it_ends_with_its_caption,
    with_256_colors_it_ends_as_in_a_pipe,
    at_the_highest_speed_it_ends_as_in_a_pipe,
]:
    check()
