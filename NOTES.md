# Notes

## Open questions
- **How does a moving picture fit a program that "reads and prints whole lines"?** Taken to mean: no
  raw keys and no alternate screen. Commands are lines, and a picture is a run of whole lines. On a
  terminal each picture is printed over the last one. Anywhere else they follow one another.
- **Does every stroke raise a sprite?** The spec only says that every sprite answers a stroke. Here,
  as in real storms, some strokes go unanswered.

## Rules that must always hold
1. Every sprite answers a stroke in the cloud directly below it.
2. A stain never vanishes.
3. No sprite crosses or touches another: a dark channel always lies between them.
4. Brightness always changes gently, and nothing strobes.
5. The clocks never run backward, the red one runs only while a sprite is open, and by dawn it has
   counted about a second.
6. A seed always paints the same night, and another seed paints a different one.
