#!/usr/bin/env python3
"""Runs the built program, $PROGRAM, on a terminal that stops reading for a while."""
import os
import select
import signal
import time

from on_terminal import FRAME, read, start, watch


def after_a_stall_it_gets_the_same_frames_and_none_in_a_rush():
    times = {}

    def stall_once(count):
        if count >= 60 and "woke" not in times:
            time.sleep(4)
            times["woke"] = time.monotonic()
        if count >= 150:
            times.setdefault("done", time.monotonic())

    usual_code, usual = watch(80, 24, 150)
    stalled_code, stalled = watch(80, 24, 150, on_frames=stall_once)
    assert (usual_code, stalled_code) == (0, 0), (usual_code, stalled_code)
    assert FRAME.findall(stalled)[:150] == FRAME.findall(usual)[:150]

    # Ninety frames take 4.5 seconds, less the few that the terminal's buffer held.
    assert times["done"] - times["woke"] >= 3, times


def after_ctrl_c_it_has_time_to_take_the_last_picture():
    # A pause leaves a gap between frames, so that it's the last picture that is held up.
    process, ours = start(200, 55)
    os.write(ours, b"\n")
    output = b""
    while not output.endswith(b"\x1b8") or select.select([ours], [], [], 0.2)[0]:
        assert process.poll() is None
        output += read(ours)
    process.send_signal(signal.SIGINT)
    time.sleep(2.5)
    while chunk := read(ours):
        output += chunk
    ending = b"s of red \r\nOne Second of Red, no. 7, 200 by 52\r\n"
    assert process.wait() == -signal.SIGINT and output.endswith(ending), output[-200:]


for check in [
    after_a_stall_it_gets_the_same_frames_and_none_in_a_rush,
    after_ctrl_c_it_has_time_to_take_the_last_picture,
]:
    check()
