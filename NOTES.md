# Notes

## Open questions
None.

## Rules that must always hold
These hold at any speed and in any colors.

1. Every sprite answers a stroke in the cloud directly below it. It only comes into view once that cloud
   is lit, unless `dawn` is typed first.
2. A stain never vanishes, even for one frame. A cell that has been printed with dots has them in every
   later frame, however faint they are.
3. No sprite crosses or touches another: a dark channel always lies between their dots.
4. The light is gentle. Brightness changes within README.md's limits, and nothing strobes or flickers. A glow
   is soft and fades as a whole, with no hard edge or hole but the cloud's own. The cloud and its glows are
   blue, violet or gray until dawn begins to color the sky.
5. The clocks never run backward, the red one runs only while a sprite is open, and by dawn it has
   counted about a second.
6. A seed and a size always paint the same night, and another seed paints a different one. The colors don't
   change its sprites. The speed doesn't change its painting, its caption, its saved image or the moments
   where `next` stops, and `next` never passes one of those by.
7. From 40 columns up, a paused night says so whenever no hint is showing. A note never covers a clock
   or wraps.
8. Memory doesn't grow with the length of a line, and on a terminal a line that never ends doesn't
   hold up the night.
9. An image has every stain of its moment, no trace of a sprite that has yet to open, and a channel
   between any two sprites' dots. The same seed, size and moment always give the same bytes.
10. Nothing is written without `keep` or `--save`. Those never replace or change an existing file, even one
    that appears during the night, and never leave a partial image under its name.
11. A night that `quit`, Ctrl-C or SIGTERM stops before its caption says how to paint it again, even in the
    fade after `dawn`. There are two exceptions: a signal that comes while a pipe is being printed to ends
    the program at once, and a stalled terminal may never get the title. A night that ends in an error, or
    by another signal, gives no title.

## Other rules

### The night
- A night has 25 strokes. One goes unanswered if there's no room above it, or one time in ten by
  chance. The first is always answered.
- Where the cloud is thin, a knot of it gathers in the two seconds before a stroke, and stays until the
  sprite has closed. None is left at dawn.
- The night clock counts from dusk, and the seed decides how many hours it reaches.
- The second of red is shared among the sprites by their sizes. A tiny one may add less than a
  thousandth of a second to the red clock.
- A seed is any 64-bit integer. Without one, it's chosen below 100,000.
- The picture is 40 to 500 columns by 12 to 150 rows. It fits the terminal, less three rows, or is 80 by
  21 if there's no terminal. A terminal that's too small, or a bad option, exits with 2.

### On a terminal
- There are no raw keys and no alternate screen. On a terminal each picture is printed over the last one,
  in whole lines. Anywhere else they follow one another.
- The terminal's echo and modes are left alone, so a paste or a very long line can scroll the picture,
  and a key can land inside a frame. That's mended in the frame after the line is read. Until Enter is
  pressed, after Ctrl-D or Ctrl-Z, or when the input comes from elsewhere, it's mended within 20 frames.
- The size is fixed at the start. If the window is or becomes smaller, the picture is cut off at the
  right and the bottom, so a shorter window loses the cloud first. The caption is centered in what's
  left. Its title is the longest that fits of `One Second of Red, no. 7, 80 by 21`, `no. 7, 80 by 21`,
  `no. 7` and nothing. A pipe always gets it whole.
- There are 20 frames to a second at any speed. A slow terminal slows the night, and frames are never
  skipped or hurried.
- Where a faster night's picture can't keep up with the clocks and stay gentle, rule 4 wins. Every sprite
  still goes from crimson to violet to a pale stain, unless `dawn` is typed first. The last picture can
  come up to four seconds after the clocks reach dawn, or about five after `dawn` is typed.
- The fade after `dawn` brings in all the sprites that are left, with no strokes. Before the first stroke
  it's the same at any speed.
- With 256 colors, a sprite's dots appear once about a third of their pigment has soaked in. None of the
  first 16 colors is used, since terminals differ in those.
- `NO_COLOR`, or a terminal with only 16 colors, gets no color. A dumb terminal is treated as a pipe.

### Typed lines and the margin
- Case and outer spaces are ignored, and a line that isn't a command changes nothing.
- A carriage return, or a byte-order mark at the start of the input, is ignored too, but counts toward a
  line's 1,000 bytes. A longer line gets its one hint when it ends, so one that never ends gets none.
- On a terminal the margin has the first of these notes that applies, centered between the clocks, in
  the longest form that leaves a space on each side. If no form fits, or in a pipe, it has none.
  - The latest hint. Its five seconds are 100 frames, paused or not.
    - After a mistyped line: `try Enter, next, keep, dawn or quit`, `n, d, q?` or `n,d,q?`.
    - After `keep`: `kept NAME` or `kept`, or if the write failed, `not kept` or `failed`.
  - While paused, by Enter or by `next`: `paused: Enter, next, keep, dawn or quit`,
    `paused: Enter goes on` or `paused`.
  - For the first 15 seconds (300 frames) that the night plays, unless it's dawn:
    `Enter pauses; or type next, keep, dawn or quit`, `Enter pauses; q quits` or `q quits`.

### Stopping early
- Ctrl-C leaves the picture and the clocks, as `quit` does, if the terminal takes them in five seconds.
  SIGTERM counts as Ctrl-C.
- The title on standard error is always whole, and comes before any failures that are still to be reported.
  On a terminal it's on the line below the clocks, and wraps if it has to.

### Images
- An image is of the moment on the clocks, even where the terminal's picture lags behind them. So once
  `dawn` has been typed, it's the finished painting.
- `keep` doesn't end a pause, or a `next`. The night waits for the save, and skips no frame.
- Anything that has an image's name takes it, even a folder or a broken link. `--save` doesn't reserve
  its name, so it fails if `keep` has used that name first.
- `--save` also exits with 2 at the start if it can't look FILE up, as when the name is too long. A folder
  that can't be written to is only found out by the write.
- `--save` writes after the last picture, and says nothing if that works. It writes nothing if the
  program ends early: by a signal, by input that can't be read, or because its pipe was closed.
- A failed write is reported with its name: at once in a pipe, and after the last picture on a terminal,
  even after Ctrl-C.
- In an image, a dot has a square of 4 by 4 pixels. Each dot that `--color full` would print has exactly
  its color in the four middle pixels, and its pigment stays in its square. The rest has the terminal's
  colors, blended from cell to cell, and the stars.
- Below the picture is a band 48 pixels high, with two centered lines: the title, as a window as wide as
  the picture would give it, and that moment's clocks.
