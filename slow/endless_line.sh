#!/bin/sh
# Plays a whole night with a line that never ends. After `stet build`, run it from the project's top:
#     PROGRAM=tmp/main slow/endless_line.sh
exec test/long_line.py --to-dawn
