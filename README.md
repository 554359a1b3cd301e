# One Second of Red

A thunderhead drifts along the bottom of your terminal. Now and then it glows, and a red sprite opens
high above it, runs downward, and dries to a pale stain. After a little under three minutes it's dawn,
and the painting remains, captioned with the hours of the night and the one second that was red.

## Running it

Build it with `stet release`, and then:

    out/main                                  # a new night
    out/main --seed 7                         # the same night each time, at the same size
    out/main --seed 7 < /dev/null > night.txt # just the finished painting, without color
    out/main --save night.png                 # play the night, and keep the painting
    out/main --speed 3                        # a whole night in a minute

It looks best in a large terminal with 24-bit color, and needs a font with braille. If your terminal
has 24-bit color but doesn't say so, add `--color full`. `--columns` and `--rows` set the size.

It reads commands as whole lines:

| Type | On a terminal | When the output is a pipe or a file |
|-|-|-|
| Enter | pauses, or goes on | prints the next sprite |
| `next` or `n` | plays until a sprite is at its fullest, and pauses | prints the next sprite |
| `keep` or `k` | writes this moment as an image | writes the last picture, or dusk, as an image |
| `dawn` or `d` | fades to the finished painting | prints the finished painting |
| `quit` or `q` | leaves the picture as it is | stops |
| the end of the input | plays on until dawn | prints the finished painting |

Any other line gets a hint. On a terminal that stays in the margin for five seconds, or until a command.
The rest of the time, the margin says if the night is paused.

A line with more than 1,000 bytes before its newline, or before the end of the input, isn't a command,
whatever it holds. It gets one hint, and the next line is read as usual.

## A shorter night

`--speed N`, from 1 to 6, plays the same night N times as fast on a terminal. The clocks reach dawn after
about 170 seconds divided by N: 57 at 3, and 28 at 6. The painting, its caption, the images and the moments
where `next` stops are the same at any speed, and the margin's notes keep their real time. In a pipe it
changes nothing. Any other value exits with 2.

So that a faster night doesn't strobe, its picture can lag a few seconds behind the clocks. It catches up
at a pause, and at dawn.

- Each glow and sprite still takes a second to swell or soak in, and after that it goes at most three times
  as fast. So several sprites can be open at once.
- The cloud's light fades about two seconds late, all alike. So a glow stays soft, and may run into the next.
- A sprite waits until the cloud below it is lit. It comes 0.6 seconds after the clocks say in 24-bit color,
  1.2 with 256 colors, and 1.7 without color.
- In 24-bit color, a spot that has brightened stays so for two seconds, and then dims slowly. With 256
  colors or none, the limits below hold at any speed.

## Keeping a painting

`--save FILE` writes a PNG as the program ends: the finished painting, or after `quit` that moment.
Ctrl-C saves nothing. If FILE exists, or its folder doesn't, the program exits with 2 before painting.

`keep` writes the moment on the clocks to the working folder, named by the seed, the size and the night
clock, as in `red-7-40x12-0h24m.png`. If that's taken it adds `-2`, `-3` and so on. To keep a sprite
while it's still crimson, type `next`, and `keep` once the night has paused.

The image is the whole picture in 24-bit color, whatever the terminal shows, with 8 by 16 pixels for each
cell and a caption below. If a write fails, the night goes on, standard error says why, and the exit code
is 1. A program that's killed outright during a write can leave a hidden file that ends in `.saving~`.

### Painting it again

The title has all that's needed: the seed, and then the columns and the rows. So this paints
`One Second of Red, no. 7, 80 by 21` again, and the second line goes straight to its image:

    out/main --seed 7 --columns 80 --rows 21
    out/main --seed 7 --columns 80 --rows 21 --save again.png < /dev/null > /dev/null

If `quit` or Ctrl-C stops a night before its caption, the title goes to standard error instead.

## With 256 colors

`--color basic` uses 256 colors, which is what the program often chooses inside tmux. The cloud is then
a deeper blue and violet, the sky is nearly black, and the sprites have no halo.

The steps between those colors are coarse, so these limits hold for every spot, which is a cell's text
or its background. Brightness is 0.3 red + 0.59 green + 0.11 blue.

- No spot flashes twice within two seconds. A flash is a rise of more than 10 in brightness, and then a
  fall of more than 10.
- No spot jumps to another color and back within half a second. A jump moves red, green or blue by more
  than 20, and coming within 20 of the old color counts as going back.
- No spot's brightness moves by more than 40 in one frame.

A spot waits if a change would break a limit. So it can lag by about two seconds, and the night can end
that much later. The painting that remains is the one that a pipe prints.

## Without color

A cell changes by one shade or one dot at a time, and waits a second before it turns around. So it can
lag by about a second. The painting that remains is the one that a pipe prints.

## What's proved

Here a sprite opens and closes when the clocks say. In a faster night it comes into view later and stays for
longer, and the rules about an open sprite leave that out.

The plan:

- Planning a night never panics, for any seed and size. A night has 25 strokes and at least one sprite,
  and every dot that a sprite grows is put on the paper. That planning ends is only tested.
- Adding pigment to the paper never erases or covers a stain, and two sprites' dots are always parted
  by a channel of at least 2 dots sideways or 3 dots vertically. The faint wash behind the dots fills
  whole cells, so it can reach across a channel.
- Each sprite has a stain at its heart, which is directly above one of the strokes.

The pictures, before they're rounded to 256 colors or turned into text:

- Every picture of a night has the same dots as the finished paper, so none is left out and none lies in
  a channel. By dawn they've all soaked in. That they're hidden until their sprite opens, and that their
  24-bit colors stand out from then on, are only tested.
- From a sprite's stroke until it closes, there's cloud directly below its heart, thick enough to show
  without color. The cloud's colors and its glow are only tested.
- From one frame to the next on a terminal, no cell changes its shape, and its red, green and blue move
  by at most 20 in 255.

One cell on a terminal, whatever it's asked to show, counting 20 frames to a second:

- With 256 colors, its spots keep the three limits above. Once its dots differ from their background,
  they differ in every later frame. A spot that's blue, violet or gray stays one of those while it's asked
  for a color that's bluer than it's red or green, or for a dark gray.
- In 24-bit color, once it has been printed with dots, it has the same dots in the next frame.
- Without color, it changes by one shade or dot at a time, never turns around within a second of a
  change, and never loses a dot.
- In 24-bit color above speed 1, its red, green and blue move by at most 20 in a frame, and no spot
  brightens by more than 10 and then dims by more than 10 within two seconds. That its dots stay in view
  is only tested, and so is that it doesn't flash at speed 1.
- In all three, the cell may wait before it changes. That it ever catches up is only tested, and nothing
  is proved about its keeping in step with other cells.

A faster night's cloud:

- The step that makes its light linger leaves two cells no further apart in brightness than they were in one
  of the frames that it looks back on. That the cloud is still soft on the terminal is only tested.

Rounding and the clocks:

- Rounding a cell to 256 colors keeps its shape, and leaves dots that have soaked in brighter than their
  background. That there is such a background to choose is checked on every call.
- The counts behind both clocks start from nothing and never fall as the night goes on, and the red one
  stands still unless a sprite is open. No command turns a playing night back.
- At dawn the clocks have counted 7 to 10 hours, and from 960 to 1,040 thousandths of a second.
- From the same time on the clocks, `next` chooses the same moment to pause at any speed. No frame takes
  the clocks past that moment, unless another command or the end of the input calls the pause off. That
  the moment is the very next sprite's fullest is only tested.

The input:

- No read asks to have more than 1,001 bytes of it on hand, though it arrives in chunks of up to 64 KB.
  That nothing else keeps a long line is only tested.

Images and files:

- When a picture is turned into pixels, each dot whose color differs from its background has exactly that
  color in the four middle pixels of its square. Every pixel outside those squares is drawn as background.
  That the background has nothing of the dots in it is only tested.
- The only call that writes a file is Stet's `io.save_new`, which adds a whole file under a free name, and
  no file's contents are read, apart from the input. That it never replaces a file or leaves part of one
  is the library's promise, and is tested here. On a disk with neither hard links nor an exclusive rename,
  it could replace a file that's made at the very same instant.
- It's only called for a `keep` that has just been read, or if `--save` was given.

Only planning is proved not to panic. In painting and printing, whatever index or sum the compiler can't
show to be safe is checked at run time.

## What's only tested

Most of these tests draw their seeds and sizes.

- That at speed 1 the cloud glows under each opening sprite, in all three color settings.
- That in 24-bit color nothing flashes twice within two seconds, and no stain fades from sight. Whole
  pictures are watched all night for three seeds. For drawn seeds, one column and every sprite's heart
  are watched all night, and whole pictures for a stretch of it.
- That every cell of a sprite goes from crimson to violet to a pale stain in 24-bit color.
- That with 256 colors the cloud is mostly blue or violet, and that the sprites are the same ones, and go
  from crimson to violet to pale rose or lilac.
- That the text sent to a terminal is true to the cells, a frame at a time, and so keeps their limits,
  and that it ends in the painting that a pipe prints.
- That neither typing nor a stalled terminal makes frames come too fast or go missing.
- That the echo of typed lines is gone from the picture by the next frame, that resizing never blanks
  it, and that a window of any width is left with all of the painting that fits. An echo can disturb
  the picture until it's mended, as NOTES.md describes, and the limits above don't cover that.
- That the margin shows the clocks' counts, that a seed repeats its night, and that other seeds differ.
- That from 40 columns up a paused night says so unless a hint is showing, that a hint lasts 100 frames,
  and that no note covers a clock or wraps.
- That a line of more than 1,000 bytes gets one hint and isn't obeyed, however the input is split. That a
  line of 300 MB takes about as much memory as one of 1 MB, and one that never ends doesn't hold up the
  night. `slow/endless_line.sh` watches that until dawn, and is run by hand.
- That an image has the dots that a pipe prints at its moment, no trace of a sprite that has yet to open,
  and a darker channel between sprites. That its washes are blended and have the terminal's colors, that
  its caption is right, and that a terminal and a pipe write the same bytes in any color setting.
- That the file is a valid PNG, and that the largest takes less than ten seconds. It's usually one or two.
- The names that `keep` chooses, even for several runs at once, and that it neither moves the night nor
  skips a frame. That a failed write is reported, and that Ctrl-C or a full disk leaves no file.
- That in a faster night, in all three color settings, nothing flickers and no stain vanishes, and that in
  color every stained cell is crimson, violet and then pale. That the cloud glows within two seconds of each
  stroke that's answered, and has no edge much harder than it was painted with. Whole nights are watched
  for this, in small pictures.
- That at any speed, in all three color settings and through pauses, the cloud below a sprite is lit when its
  first dots appear, and that the cloud is blue, violet or gray until dawn colors the sky.
- That a night that's stopped before its caption gives its title once on standard error, and that Ctrl-C
  ends the program on a stalled terminal.
- That the speed changes how long the night takes, and not the painting, its caption, an image or how long
  a note lasts.
- The sprites' shapes, the commands, the choice of colors and the caption.

## The code

`night` plans everything from the seed, with `storm`, `sprite` and `paper`. `scene` paints any moment of
that plan, with `cloud` and `pigment`. `live` plays it through `fade` and `display`, and `stills` prints
it to a pipe. For 256 colors, `basic` rounds each picture, and `steady` shows it through a `spot` for
each color, which keeps the limits. Without color, `plain` does the same for each cell. In 24-bit color,
`full` keeps each cell's dots. In a faster night, `ages` says how far each glow and sprite has got, `linger`
holds the cloud's light and makes the sky wait for it, and `afterglow` steadies 24-bit color. `live` and
`stills` both read their commands through `input`.

`image` makes a moment's PNG with `watercolor`, `lettering` and `png`. `album` names and writes the ones
that `keep` asks for, and `main` writes the one for `--save`.
