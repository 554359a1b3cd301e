# Reviews

## 2027-01-07, at c4fb086, just after `--speed`

Two bugs, both in how a faster night looks. Both were seen in the built program, on a terminal of 80 by 24.
Rows and columns count from 1, and brightness is README.md's, from 0 to 255.

### 1. With 256 colors, a sprite can open over a dark cloud, and its stroke comes afterward

- **Input:** `--seed 61 --speed 3 --color basic`. Watch column 26 from `2h 40m` on, about 18 seconds in.
- **Right answer:** the cloud glows, and then the sprite opens above it. SPEC.md says "Every sprite answers a
  stroke in the cloud directly below", and README.md "Each glow and sprite begins when the clocks say".
  README.md lets a spot lag, but an answer can't come before its stroke. At speed 1, the cloud there is at
  148 when this sprite's heart appears in row 6.
- **What it did:** an earlier glow dies away, and the cloud in that column is at 14 or less when the heart
  appears, at `2h 44m`. It still is when the heart is full crimson. A glow only comes 0.6 s after the sprite,
  and gets no brighter than 64. `--seed 11 --speed 6 --color basic` does the same in column 73, at `6h 01m`.
- **How often:** in a replay of seeds 0 to 149, some sprite opened over cloud that was darker than 50 in 38
  nights at speed 3, 12 at speed 4, none at 5, and 46 at 6. At speed 1 it was never under 108, in 25 nights.
  Without color it's rare, but `--seed 61 --speed 3 --color plain` shows it too.

### 2. In 24-bit color above speed 1, glows break into hard-edged blocks and holes

- **Input:** `--seed 7 --speed 3 --color full`. Watch row 19 from `2h 30m` to `2h 50m`, 16 to 18 seconds in.
- **Right answer:** a glow that fades as a whole. SPEC.md has the cloud "in soft washes of colored text", and
  glowing "from within". README.md allows a glow to linger, but says nothing of its being cut up. At speed 1,
  cells side by side in this night's cloud never differ by more than 72.
- **What it did:** the glow's right half goes out while its left half stays lit, which leaves a bright block
  with a straight edge for two seconds. At `2h 41m`, column 38 is (188, 182, 231) and column 39 is
  (45, 44, 111), a step of 133. With `--seed 9 --speed 6`, a dark, jagged hole opens in the middle of a glow
  for more than a second, about 14 seconds in.
- **How often:** for seeds 7 and 9, there's a step of more than 70 in 7 to 12% of the frames at speed 2, a
  quarter to a third at speed 3, and nearly half at speed 6. At speed 1 it's under 0.5%.

### For the owner to decide

These follow from the lag that README.md describes, and look deliberate.

- **Enter doesn't freeze a faster night.** The ticket has Enter do what it does today. At speed 6 the clocks
  stop at once, but the picture went on changing for 3.6 s under `paused`. So a sprite can't be held just
  as it's seen.
- **An image can be ahead of the screen.** With `--seed 7 --columns 40 --rows 12 --speed 6 --save s.png`, `quit`
  at `0h 24m` leaves about two thirds of the first sprite's cells in view, and saves the whole sprite.
  `keep` goes by the clocks too.
- **Two strokes can share one glow.** With `--seed 9 --speed 6`, the cloud under the sprite in column 36 is
  still lit by the stroke before, at `4h 16m`. With 256 colors or none, its own stroke adds next to nothing.

### Tried, and found right

- On a terminal: whole nights at speeds 3 to 6, in all three color settings, from 40 by 12 to 500 by 150.
  They took the promised time, and ended in a pipe's painting, caption and image. `next` and `keep` at every
  sprite, at speeds 3, 5 and 6, wrote the same files as a pipe. Also `next` twice, `dawn` in mid-sprite,
  Ctrl-D, Ctrl-C, SIGTERM, and Ctrl-Z and resizing in tmux.
- About 3,000 nights replayed frame by frame, through a throwaway caller of the program's modules, many with
  random pauses, `next` and `dawn`. In color, no spot flashed twice in two seconds, no stain that could be
  seen vanished, and every stained cell was crimson and violet unless `dawn` was typed. Every night ended.
- Odd values of `--speed`. For `--save`: links, `..`, devices, 255 bytes, and names that aren't UTF-8.
  Six runs keeping the same moment at once. The extreme seeds and sizes. A closed input, a folder as
  input, a full output, and the program piped into itself.

## 2027-01-07, at 282a542, a second look

No new bug. The program hasn't changed, so the two above still stand. This review looked mostly at speed 1,
at odd sizes, and at what's around the program: the shell, the terminal's settings, and where its input comes from.

### For the owner to decide

- **A night that's stopped early can be lost for good.** Without `--seed`, the number is only in the caption
  and in images. After `quit` or Ctrl-C, the picture is left with its clocks and no number, so it can't be
  painted again. This meets a gap in NOTES.md, that a folder that can't be written to is only found out by the
  write. `--save /proc/night.png` and then `quit` ends in `access is denied`, with no image and no seed.
- **The same lines keep a different image on a terminal.** `printf 'next\nkeep\nquit\n'` into
  `--seed 7 --columns 40 --rows 12` writes the first sprite, at `0h24m`, if the output is a pipe. On a terminal
  it writes the empty dusk, at `0h00m`, and exits with 0. README.md does say to wait for the pause.
- **The opening note offers commands that can't be given.** With `< /dev/null`, or after Ctrl-D, the margin still
  says `Enter pauses; or type next, keep, dawn or quit`. None of those does anything then, and only Ctrl-C leaves.
- **`nohup` saves nothing.** From a terminal, `nohup out/main --save a.png` exits with 1, and says
  `"standard input": the system reported an error`. NOTES.md has this, as input that can't be read.
- **A small night can run out of sprites.** `--seed 276 --columns 40 --rows 12` has its last at `5h 54m` of
  `9h 56m`, so the last 69 seconds have none. At that size, 17 of 4,000 seeds go a minute without one. At 80 by 21
  the longest wait was 50 seconds.
- **Stars avoid the sprites that are still to come.** With `--seed 7 --columns 500 --rows 150`, none of the 13,972
  cells that are stained after the first `next` has a star, and 1 in 28 of the others does. So an image of the dusk
  has starless patches where the bells will be. Rule 9 allows "no trace" of them, but SPEC.md leaves stars to taste.

### For whoever next changes the tests

A pause in a faster night, in 24-bit color, can bring dots that are 3 or 4 levels from their background back to
within 2. Nobody could see that, but the tests' viewer counts it as a lost stain. A copy of the viewer did so in 49
of 360 replayed nights with random pauses, at 80 by 21 and speeds 2, 3, 4 and 6, and in none without pauses. So the
test "at any speed, no seed or command brings flicker, a lost stain or a clock set back" might draw such a case.

### Tried, and found right

- 1,206 nights replayed frame by frame at speed 1, through a throwaway caller, in all three color settings and
  five sizes. Half had random pauses and `next`, and two thirds a `dawn` at a random moment. None flickered or lost
  a stain, every pause that was left alone caught up, and every night ended.
- 9,200 nights through a pipe, in five sizes from 40 by 12 to 500 by 12 and 200 by 50. Every `next` added dots and
  took none away, and no two seeds painted the same sky. I also looked at images of the tallest and widest shapes.
- Whole nights at speed 1 on a terminal of 160 by 45, in each color setting. They took 172 seconds and about 6 MB,
  and saved the same bytes.
- Ctrl-Z, `bg` and `fg` in a shell, Ctrl-S and Ctrl-Q, Ctrl-D in mid-line, a terminal that hangs up, and Ctrl-C
  during the largest `keep` and `--save`. Fifteen settings of `TERM` and its kin, and windows of 0 by 0 and 20 by 3.
- 150 `keep`s sent a byte at a time from a terminal, a pipe and a socket, which each wrote 150 files.
- Names for `--save` with `*`, `$`, a newline or a leading dash. A working folder that's a link or has been
  removed, a limit on file size, and a closed or full standard error.
