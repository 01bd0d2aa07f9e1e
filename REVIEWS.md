# Reviews

## 2027-01-09, at a994f00

Tried on the built program, with nothing found but what's below:
- 46,000 random pages with `hide`, `gray` and `keep` areas. None panicked, every final cover had one
  color, and no pixel outside the covers changed.
- 4,800 words of real type under bars and markers, at 9 to 24 points and 100 to 300 dpi.
- 2,000 JPEGs of many kinds, which gave exactly libjpeg's pixels, and 10,000 damaged or cut ones.
- Shadows, borders, photos and dithering at 600 dpi (3 seconds at most), a 590 MB page at the size
  limit, and the longest and narrowest pages.
- Odd file names, links, pipes, a list in UTF-16, repeated options, and two PNGs in one file.

No real scan and no PDF viewer were tried. Rectangles below are X Y WIDTH HEIGHT, on 8-bit gray PNGs.

### Bugs
1. **The underscores of a hidden name are left showing, with no warning.**
   - Input: a white page of 2550×3300, with a black bar at 400 260 340 44, and black marks at
     430 310 25 2 and 570 310 25 2. Those are the size and place of underscores in 12-point type.
   - Right: the cover is doubtful, and is widened over them, or at least `fix` says to look. The
     spec has covers widened over what protrudes, and these show where a source's user name or email
     address breaks into words. With marks 21 wide, the cover is doubtful.
   - Got: `check` says "safe" and "Nothing doubtful was found", and exits with 0. `fix` exits with 0
     and changes no pixel.
   - It's the same with real type: `anna_m_ross` in DejaVu Sans of 50 pixels, starting at 400 with
     its baseline at 300, and `hide 398 260 334 44` or `gray`. It was seen from 10 to 14 points, at
     each resolution, and under markers too.
2. **The agency's bar is painted gray, though the `gray` area doesn't touch it.**
   - Input: a white page of 2550×3300, with a black bar at 400 300 1500 50, and
     `gray 1902 300 300 50`. That leaves 2 pixels of paper between them.
   - Right: the bar stays black. The ticket says that unlisted covers are black. README.md and
     NOTES.md only make an exception for a stroke that touches the area, and say to "leave some
     paper".
   - Got: one cover, "at 400 300 1802 50 … painted gray", and exit code 0. The whole bar is tone 96,
     and nothing says that it was taken in. It also happens with the area below the bar, and at
     600 dpi across 5 pixels of paper.
3. **On dim paper, `check` fails the gray cover that `fix` has just painted.**
   - Input: a page of 400×200 in tone 150, as in a phone's photo, with a black mark at 60 45 3 10,
     and `gray 40 40 120 20`. Run `fix`, and then `check` on the fixed page with the same list.
   - Right: exit code 0, as with `hide`. The page holds one solid rectangle and nothing else, which
     is none of the cases where NOTES.md says that a fixed page can fail.
   - Got: "DOUBTFUL: ink sticks out of it", and exit code 1. Tones 140 and 161 fail too, and 162
     passes.

### For the owner to decide
README.md or NOTES.md names each of these, but they could hurt. Each ended with exit code 0.

Hidden words can still be read, or guessed:
- A name under a marker that's 35% black, or under white that's 97% opaque, gives "no covers" and
  "Nothing doubtful was found".
- A bar is called safe though tips stick out of it, if the print is tone 210 on white, or is light
  on a dark page that's kept. So is one with accents beside it on a sideways page.
- A JPEG of quality 75, with a name listed exactly, kept 112 pixels of ripples around the cover.
- A name that's erased to 13/255 opaque is written in tone 242 on white. `fix` only says that some
  pixels are transparent.

Readers are told the wrong thing about whose cut it is:
- A `gray` area that touches the agency's bar, or lies inside it, turns the whole bar gray. The same
  goes for a scanner's border. The output only says "painted gray". This is NOTES.md's second open
  question, and a name that's next to the agency's bar is an everyday case.
- `gray 40 40 120 20` beside `hide 160 40 120 20` is painted black, "since it overlaps a black
  cover", though the areas only meet.

What should be published is lost:
- A whole line of print is blacked out if the agency's bars wall it in.
- One `gray` area on a page of light text on dark turns the whole page gray, unless it's kept.
- A PNG that only its EXIF data turns upright is written sideways, if it has no areas.

## 2027-01-09, second review, at fe6925f

This one looked where the first didn't: at covers among other lines of print, at `keep`, and at runs
that go wrong. The program is unchanged since the first, so its three bugs are still open.

Tried on the built program, with nothing found but what's below:
- 3,000 names, most with accents, under bars or areas between two other lines of real type.
- 150 paragraphs with some words blacked out and some not, slanted strokes, and skewed borders.
- 3,000 random pages against the build from before `gray`, which gave the same folders and PDFs.
  With `gray` for `hide`, the outlines, the exit codes and the output of `check` were the same.
- Runs that were interrupted, killed or stopped by a limit on file size, and two at once into one
  folder. `--out` never held half a set. Also the sheet's links to names with `%`, `#` or `?`.
- Dithered photos, halftones, stripes and grids at up to 1200 dpi, in 9 seconds at most. With
  `--thickness 6` they took up to 19, but for a dithered gray page with a border at 1200 dpi, which
  was stopped after 70.

No real scan and no PDF viewer were tried. Each input below is a white 8-bit gray PNG of 2550×3300,
where the thickness is 21. Rectangles are X Y WIDTH HEIGHT.

### Bugs
1. **A hidden name's accent is left showing under a descender of the line above, with no warning.**
   - Input: a black bar at 400 300 200 40, a black accent at 420 290 8 6, a black stem at
     412 258 4 35, and `hide 400 300 200 40`.
   - Right: the cover is doubtful, and is widened over the accent, or at least `fix` says to look.
     NOTES.md says that accents within half the thickness are covered, and this one is 4 pixels
     away. Without the stem, it is covered. An accent on a capital says a lot about a name.
   - Got: `check` says "safe" and "Nothing doubtful was found", and exits with 0. `fix` exits with 0
     and changes no pixel.
   - With real type, in DejaVu Sans of 46 pixels: `judging you, simply typing up` at 400 with its
     baseline at 300, `Šimon` at 565 with its baseline at 352, and a bar at 561 317 152 37. It was
     also seen with Á, É, İ and Ö, on 26 of 2,200 bars in closely spaced type.
2. **Words that the agency left readable are blacked out, even if they're marked `keep`.**
   - Input: a black block at 400 300 1200 180, with one pixel of tone 3 at 500 450, as any scan
     would have. It has a white opening at 900 360 160 60, with a black mark at 950 378 4 24. The
     list has `keep 890 350 180 80`.
   - Right: the opening stays, but for the cover's margin. README.md says that `keep` "spares a word
     that's walled in by covers, if it takes in the whole opening". It does without the one pixel.
   - Got: the whole opening is black. `fix` prints "kept at 890 350 180 80", and exits with 0.
     Longer openings lose their ends: in type of 46 pixels, "was denied" came out as "denie", and
     "did not approve" as "not approve", both with exit code 0.
   - A word that isn't walled in is lost too. Take a block at 400 300 1200 120, with tone 3 at
     500 400, and the word "not" in a white notch at 900 300 90 60, which is open at the top.
     NOTES.md only gives a stroke the gaps that are up to 42 wide. But the notch is painted black,
     with or without `keep 890 290 110 80`, and `fix` exits with 0. In the paragraphs, 19 of the
     1,226 readable words on a first or last line vanished whole.
3. **A `gray` area in an opening turns the agency's whole block gray, with paper all around it.**
   - Input: a black block at 400 300 1600 600, with a white opening at 600 500 1200 165, and
     `gray 1000 560 200 45`. That leaves at least 60 pixels of paper on every side.
   - Right: the block stays black, as the ticket says of unlisted covers. If the opening is blacked
     out with it, then the area overlaps a black cover, and README.md says that it's painted black.
     Its only exception is a stroke that touches the area or is a few pixels from it.
   - Got: one cover, "at 400 300 1600 600 … painted gray", and exit code 0. So all of the agency's
     cut is shown as the reporter's. Unlike the first review's bug 2, leaving paper doesn't help.
     Marking the opening `keep` does.
4. **A slanted stroke isn't found, though it's thicker than README.md asks.**
   - Input: a stroke of tone 10 at 45°, which is Y Y 39 1 for each Y from 800 to 1099, with tone 14
     at 970 950 3 3. It's over 27 pixels thick, or 2.3 mm.
   - Right: it's found, and is doubtful. README.md says that the search finds dark strokes from 1/160
     of the page, which is 21 pixels, and doesn't say that they have to be level.
   - Got: "no covers", "Nothing doubtful was found" and exit code 0. `fix` changes no pixel. Strokes
     were missed up to 23 pixels thick at 10°, 25 at 20°, and 28 at 45°.
5. **A kept photo is blacked out whole if an area or a ruled line is 1 or 2 pixels from it.**
   - Input: a photo of tone 60 at 400 300 800 600, with `keep 400 300 800 600`, and
     `hide 500 902 300 50` for its caption. A black line at 400 902 800 2 does the same as the area.
   - Right: the photo stays, since it's wholly inside the `keep` area. It does if the `hide` area
     touches it, or is 3 pixels away.
   - Got: the photo is all black. `fix` prints "kept at 400 300 800 600", and exits with 0.

### For the owner to decide
- **Letters that were erased one by one can be read on the fixed page.** A name whose ink is made
  fully transparent, as by "select by color" and delete, on paper of tone 250, is written in 255. It
  can't be seen until the contrast is turned up. `fix` only says that some pixels are transparent,
  and exits with 0, and the fixed page passes `check`. README.md says that such pixels are written
  white, but rule 9 in NOTES.md says that they leave no trace.
- **A comment can swallow the next area,** if its line ends with U+2028, which some editors show as
  a line break. `fix` then says "no covers", leaves the name showing, and exits with 0.
- After Ctrl-C, a hidden folder named `.partial-tree-of-NAME` stays beside `--out`, until the next
  `fix` to that name.
