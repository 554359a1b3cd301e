# Reviews

## 2027-01-07, at c4fb086, just after `--speed`

Two bugs, both in how a faster night looks. Both were seen in the built program, on a terminal of 80 by 24.
Rows and columns count from 1, and brightness is README.md's, from 0 to 255.

### 1. With 256 colors, a sprite can open over a dark cloud, and its stroke comes afterward

- **Input:** `--seed 61 --speed 3 --color basic`. Watch column 26 from `2h 40m` on, about 18 seconds in.
- **Right answer:** the cloud glows, and then the sprite opens above it. SPEC.md says "Every sprite answers a
  stroke in the cloud directly below", and README.md "Each glow and sprite begins when the clocks say".
  README.md lets a spot lag, but an answer can't come before its stroke. At speed 1, the cloud there is at
  148 when this sprite's heart appears in row 6.
- **What it did:** an earlier glow dies away, and the cloud in that column is at 14 or less when the heart
  appears, at `2h 44m`. It still is when the heart is full crimson. A glow only comes 0.6 s after the sprite,
  and gets no brighter than 64. `--seed 11 --speed 6 --color basic` does the same in column 73, at `6h 01m`.
- **How often:** in a replay of seeds 0 to 149, some sprite opened over cloud that was darker than 50 in 38
  nights at speed 3, 12 at speed 4, none at 5, and 46 at 6. At speed 1 it was never under 108, in 25 nights.
  Without color it's rare, but `--seed 61 --speed 3 --color plain` shows it too.

### 2. In 24-bit color above speed 1, glows break into hard-edged blocks and holes

- **Input:** `--seed 7 --speed 3 --color full`. Watch row 19 from `2h 30m` to `2h 50m`, 16 to 18 seconds in.
- **Right answer:** a glow that fades as a whole. SPEC.md has the cloud "in soft washes of colored text", and
  glowing "from within". README.md allows a glow to linger, but says nothing of its being cut up. At speed 1,
  cells side by side in this night's cloud never differ by more than 72.
- **What it did:** the glow's right half goes out while its left half stays lit, which leaves a bright block
  with a straight edge for two seconds. At `2h 41m`, column 38 is (188, 182, 231) and column 39 is
  (45, 44, 111), a step of 133. With `--seed 9 --speed 6`, a dark, jagged hole opens in the middle of a glow
  for more than a second, about 14 seconds in.
- **How often:** for seeds 7 and 9, there's a step of more than 70 in 7 to 12% of the frames at speed 2, a
  quarter to a third at speed 3, and nearly half at speed 6. At speed 1 it's under 0.5%.

### For the owner to decide

These follow from the lag that README.md describes, and look deliberate.

- **Enter doesn't freeze a faster night.** The ticket has Enter do what it does today. At speed 6 the clocks
  stop at once, but the picture went on changing for 3.6 s under `paused`. So a sprite can't be held just
  as it's seen.
- **An image can be ahead of the screen.** With `--seed 7 --columns 40 --rows 12 --speed 6 --save s.png`, `quit`
  at `0h 24m` leaves about two thirds of the first sprite's cells in view, and saves the whole sprite.
  `keep` goes by the clocks too.
- **Two strokes can share one glow.** With `--seed 9 --speed 6`, the cloud under the sprite in column 36 is
  still lit by the stroke before, at `4h 16m`. With 256 colors or none, its own stroke adds next to nothing.

### Tried, and found right

- On a terminal: whole nights at speeds 3 to 6, in all three color settings, from 40 by 12 to 500 by 150.
  They took the promised time, and ended in a pipe's painting, caption and image. `next` and `keep` at every
  sprite, at speeds 3, 5 and 6, wrote the same files as a pipe. Also `next` twice, `dawn` in mid-sprite,
  Ctrl-D, Ctrl-C, SIGTERM, and Ctrl-Z and resizing in tmux.
- About 3,000 nights replayed frame by frame, through a throwaway caller of the program's modules, many with
  random pauses, `next` and `dawn`. In color, no spot flashed twice in two seconds, no stain that could be
  seen vanished, and every stained cell was crimson and violet unless `dawn` was typed. Every night ended.
- Odd values of `--speed`. For `--save`: links, `..`, devices, 255 bytes, and names that aren't UTF-8.
  Six runs keeping the same moment at once. The extreme seeds and sizes. A closed input, a folder as
  input, a full output, and the program piped into itself.
