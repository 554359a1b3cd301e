# One Second of Red

This is a painting to watch in your terminal. A thunderhead drifts along the bottom, and now and then it
glows. High above the glow opens a red sprite, the jellyfish lightning that real storms throw toward space.
It runs downward like paint on wet paper, and dries to a pale stain. After a little under three minutes
it's dawn, and the painting remains, captioned with the hours of the night and the one second that was red.

## A first look

Build the program with `stet build`, which writes `tmp/main`. With no input to wait for and a pipe to print
to, it goes straight to the finished painting:

    $ tmp/main --seed 7 --columns 40 --rows 12 < /dev/null | cat
        ⡄⡀⡄     ⡄⣇⣄⡀                 ⢀⢠⣰⣸⣰⢠
        ⠿⡿⠇ ⢸⣰⣼ ⣿⣿⣿⣿⡇      ⡄⡀     ⢠⣴ ⢸⣿⣿⣿⣿⣿
       ⡠⠊   ⢾⣿⣿⡀⢸⠉⡏⢹ ⢀⢰⢠ ⣧⣶⣷⣧     ⠛⢿ ⠙⢻⠛⡟⢻⠛⠁
     ⣠⠎  ⣆⣦⣄ ⡇⡜ ⡸ ⡇⠸⡀⠸⢿⠿ ⣿⣿⣿⡇⢀⣴⣷⣆  ⢸  ⢸ ⡇⡜
    ⠰⡹   ⢿⣿⡇⢀⢷⠁⢀⠇⡰⢣⢰⠁ ⢸  ⡸ ⡇ ⠈⠙⡟⠉ ⡠⢺⠱⡀⠸⡀⡇⢇
     ⠇   ⠘⡄⡇⢸⢸ ⠘⡰⠁⣎⢸  ⢸⡀ ⠸⣀⢇  ⢠⠣⡀⠐⡅⢸ ⢣ ⢷⠁⢸
          ⢫⢇ ⢸  ⠁⠠⠛⠇  ⢸⠈⡆ ⡎⢸⡀ ⢸ ⠱⡀⠈⢾ ⠘⠄⢸
           ⠘ ⠘        ⡎ ⣸ ⠃⠘⠁ ⠎  ⠣ ⠘⠃  ⢸
    ..:-----.:::-::::..:..
    .:.:.  .::::------- .
    .:---::::::::::::::::..-::.
       ........    ....
       One Second of Red, no. 7, 40 by 12
         9h 11m of night, 1.006s of red

`stet release` also runs the proofs and the tests, and writes the program to `out/main`.

## Watching a night

    tmp/main             # a new night
    tmp/main --seed 7    # the same night each time, at the same size
    tmp/main --speed 3   # a whole night in a minute

It looks best in a large terminal with 24-bit color, and needs a font with braille. If your terminal
has 24-bit color but doesn't say so, add `--color full`. `--columns` and `--rows` set the size.

The night plays by itself, but you can type a command and press Enter:

| Type | On a terminal | When the output is a pipe or a file |
|-|-|-|
| Enter | pauses, or goes on | prints the next sprite |
| `next` or `n` | plays until a sprite is at its fullest, and pauses | prints the next sprite |
| `keep` or `k` | writes this moment as an image | writes the last picture, or dusk, as an image |
| `dawn` or `d` | fades to the finished painting | prints the finished painting |
| `quit` or `q` | leaves the picture as it is | stops |
| the end of the input | plays on until dawn | prints the finished painting |

Any other line gets a hint. On a terminal that stays in the margin for five seconds, or until a command.
The rest of the time, the margin says if the night is paused.

A line with more than 1,000 bytes before its newline, or before the end of the input, isn't a command,
whatever it holds. It gets one hint, and the next line is read as usual.

## Keeping a night

    tmp/main --save night.png   # play a night, and keep its painting

`--save FILE` writes a PNG as the program ends: the finished painting, or after `quit` that moment.
Ctrl-C saves nothing. If FILE exists, or its folder doesn't, the program exits with 2 before painting.

`keep` writes the moment on the clocks to the working folder, named by the seed, the size and the night
clock, as in `red-7-40x12-0h24m.png`. If that's taken it adds `-2`, `-3` and so on. To keep a sprite
while it's still crimson, type `next`, and `keep` once the night has paused.

The image is the whole picture in 24-bit color, whatever the terminal shows, with 8 by 16 pixels for each
cell and a caption below. If a write fails, the night goes on, standard error says why, and the exit code
is 1. A program that's killed outright during a write can leave a hidden file that ends in `.saving~`.
The largest image takes less than ten seconds to write, and usually one or two.

### Painting it again

The title has all that's needed: the seed, and then the columns and the rows. So this paints
`One Second of Red, no. 7, 80 by 21` again, and the second line goes straight to its image:

    tmp/main --seed 7 --columns 80 --rows 21
    tmp/main --seed 7 --columns 80 --rows 21 --save again.png < /dev/null > /dev/null

If `quit` or Ctrl-C stops a night before its caption, the title goes to standard error instead. NOTES.md
gives the two exceptions.

## A shorter night

`--speed N`, from 1 to 6, plays the same night N times as fast on a terminal. The clocks reach dawn after
about 170 seconds divided by N: 57 at 3, and 28 at 6. The painting, its caption, the images and the moments
where `next` stops are the same at any speed, and the margin's notes keep their real time. In a pipe it
changes nothing. Any other value exits with 2.

So that a faster night doesn't strobe, its picture can lag a few seconds behind the clocks. It catches up
at a pause, and at dawn.

- Each glow and sprite still takes a second to swell or soak in, and after that it goes at most three times
  as fast. So several sprites can be open at once.
- The cloud's light fades about two seconds late, all alike. So a glow stays soft, and may run into the next.
- A sprite waits until the cloud below it is lit. It comes 0.6 seconds after the clocks say in 24-bit color,
  1.2 with 256 colors, and 1.7 without color.
- In 24-bit color, a spot that has brightened stays so for two seconds, and then dims slowly. With 256
  colors or none, the limits below hold at any speed.

## With 256 colors

`--color basic` uses 256 colors, which is what the program often chooses inside tmux. The cloud is then
a deeper blue and violet, the sky is nearly black, and the sprites have no halo.

The steps between those colors are coarse, so these limits hold for every spot, which is a cell's text
or its background. Brightness is 0.3 red + 0.59 green + 0.11 blue.

- No spot flashes twice within two seconds. A flash is a rise of more than 10 in brightness, and then a
  fall of more than 10.
- No spot jumps to another color and back within half a second. A jump moves red, green or blue by more
  than 20, and coming within 20 of the old color counts as going back.
- No spot's brightness moves by more than 40 in one frame.

A spot waits if a change would break a limit. So it can lag by about two seconds, and the night can end
that much later. The painting that remains is the one that a pipe prints.

## Without color

A cell changes by one shade or one dot at a time, and waits a second before it turns around. So it can
lag by about a second. The painting that remains is the one that a pipe prints.

## What's proved, and what's only tested

A proof covers every seed and size. A test covers those that it tries, which are mostly drawn at random. The
proofs are about the plan, the exact pictures and single cells. That the text sent to a terminal is true to
them, and that it catches up with the painting that a pipe prints, is only tested.

**Every sprite answers a stroke below it.** It's proved that each sprite's heart is directly above a stroke,
and that there's cloud there from the stroke until the clocks say that the sprite has closed. It's only
tested that this cloud glows, and that at any speed and in any colors it's lit before the sprite appears.

**Stains never vanish or get crossed.** It's proved that no stain is erased, covered or left out of a
picture, and that all have soaked in by dawn. Two sprites' dots are always parted by at least 2 dots
sideways or 3 vertically, though the faint wash behind them can reach across. A cell that has shown dots
keeps them. With 256 colors, soaked dots are rounded to be brighter than their background, and that there's
such a background is checked on every call. It's only tested that dots are hidden until their sprite opens,
and that in 24-bit color they stay distinct enough to see. After a pause, the very faintest may lose two
levels in 255.

**The light changes gently, and never strobes.** It's proved that before any rounding, red, green and blue
move by at most 20 in 255 from frame to frame. With 256 colors or none, each cell is proved to keep the
limits above on how it changes, counting 20 frames to a second. In a faster night in 24-bit color, each spot
is proved to move as gently, and never to brighten by more than 10 and then dim by more than 10 within two
seconds. The step that makes the cloud's light linger is proved to leave no edge harder than in the frames
that it looks back on. It's only tested that 24-bit color doesn't flash at speed 1, that a faster night's
cloud is still soft on the terminal, and that neither typing nor a stalled terminal hurries or skips a
frame.

**The storm is blue, and a sprite goes from crimson to violet to pale.** With 256 colors, it's proved that a
blue, violet or gray spot stays one of those while it's asked for a dark gray, or for a color that's bluer
than it's red or green. The colors are otherwise only tested, and so are the sprites' shapes.

**The clocks only go forward.** It's proved that their counts start from nothing and never fall, and that
the red one stands still unless the plan has a sprite open. By dawn they reach 7 to 10 hours, and 960 to
1,040 thousandths of a second. No command turns a playing night back. From the same time on the clocks,
`next` chooses the same moment at any speed, and no frame passes it unless the pause is called off. It's
only tested that this is the next sprite's fullest, and that the margin shows those counts.

**Each seed paints a night of its own.** It's proved that planning never panics, and gives 25 strokes and at
least one sprite. It's only tested that planning ends, that a seed repeats its night at any speed and in any
colors, and that other seeds differ. In painting and printing, whatever index or sum the compiler can't show
to be safe is checked at run time.

**Typing and resizing don't spoil the night.** It's proved that no read asks to have more than 1,001 bytes
on hand, though the input arrives in chunks of up to 64 KB. That a long line neither fills the memory nor
holds up the night is only tested. So are the commands, the margin's notes, the caption, the title of a
stopped night, and windows that are too small. Tests also show that a typed line's echo is gone by the next
frame. Until then it can disturb the picture, as NOTES.md describes, and the limits above don't cover that.

**An image is true to its moment.** It's proved that each dot that differs from its background has exactly
its color in the four middle pixels of its square, and that every pixel outside those squares is drawn as
background. It's only tested that an image is a valid PNG with the right dots and caption, that it has no
trace of a sprite that has yet to open, and that a terminal and a pipe write the same bytes.

**Saving never harms a file.** It's proved that a file is only written for a `keep` that has just been read,
or if `--save` was given, and that no file's contents are read, apart from the input. The only write is
Stet's `io.save_new`. That it never replaces a file or leaves part of one is the library's promise, and is
tested here with Ctrl-C, a full disk and several runs at once. On a disk with neither hard links nor an
exclusive rename, it could replace a file that's made at the very same instant.

## The code

`night` plans everything from the seed, with `storm`, `sprite` and `paper`. `scene` paints any moment of
that plan, with `cloud` and `pigment`.

`live` plays it on a terminal. `Animation.follow` has every step that a frame goes through, and says why:
`ages`, `fade`, `basic`, `linger` and `steady`. The last of those has a module for each way of steadying a
picture, which keeps the times in `flicker`. `display` then prints the frame, with `margin` and `notes`.
`stills` prints the night to a pipe instead. Both read their commands through `input`, and return an `Ending`.

`image` makes a moment's PNG with `watercolor`, `lettering` and `png`. `album` names and writes the ones
that `keep` asks for, and `main` writes the one for `--save`.

The tests in src/ are grouped by subject. Those that run the whole program share `tool.tests`. The `viewer`
that watches for flicker, the `replay` and the `rig` are kept apart from the code that they check. The scripts
in test/ run the built program, and `slow/endless_line.sh` is run by hand, since it takes a whole night.
