# Reviews

## 2027-01-09, at a994f00

Tried on the built program, with nothing found but what's below:
- 46,000 random pages with `hide`, `gray` and `keep` areas. None panicked, every final cover had one
  color, and no pixel outside the covers changed.
- 4,800 words of real type under bars and markers, at 9 to 24 points and 100 to 300 dpi.
- 2,000 JPEGs of many kinds, which gave exactly libjpeg's pixels, and 10,000 damaged or cut ones.
- Shadows, borders, photos and dithering at 600 dpi (3 seconds at most), a 590 MB page at the size
  limit, and the longest and narrowest pages.
- Odd file names, links, pipes, a list in UTF-16, repeated options, and two PNGs in one file.

No real scan and no PDF viewer were tried. Rectangles below are X Y WIDTH HEIGHT, on 8-bit gray PNGs.

### Bugs
1. **The underscores of a hidden name are left showing, with no warning.**
   - Input: a white page of 2550×3300, with a black bar at 400 260 340 44, and black marks at
     430 310 25 2 and 570 310 25 2. Those are the size and place of underscores in 12-point type.
   - Right: the cover is doubtful, and is widened over them, or at least `fix` says to look. The
     spec has covers widened over what protrudes, and these show where a source's user name or email
     address breaks into words. With marks 21 wide, the cover is doubtful.
   - Got: `check` says "safe" and "Nothing doubtful was found", and exits with 0. `fix` exits with 0
     and changes no pixel.
   - It's the same with real type: `anna_m_ross` in DejaVu Sans of 50 pixels, starting at 400 with
     its baseline at 300, and `hide 398 260 334 44` or `gray`. It was seen from 10 to 14 points, at
     each resolution, and under markers too.
2. **The agency's bar is painted gray, though the `gray` area doesn't touch it.**
   - Input: a white page of 2550×3300, with a black bar at 400 300 1500 50, and
     `gray 1902 300 300 50`. That leaves 2 pixels of paper between them.
   - Right: the bar stays black. The ticket says that unlisted covers are black. README.md and
     NOTES.md only make an exception for a stroke that touches the area, and say to "leave some
     paper".
   - Got: one cover, "at 400 300 1802 50 … painted gray", and exit code 0. The whole bar is tone 96,
     and nothing says that it was taken in. It also happens with the area below the bar, and at
     600 dpi across 5 pixels of paper.
3. **On dim paper, `check` fails the gray cover that `fix` has just painted.**
   - Input: a page of 400×200 in tone 150, as in a phone's photo, with a black mark at 60 45 3 10,
     and `gray 40 40 120 20`. Run `fix`, and then `check` on the fixed page with the same list.
   - Right: exit code 0, as with `hide`. The page holds one solid rectangle and nothing else, which
     is none of the cases where NOTES.md says that a fixed page can fail.
   - Got: "DOUBTFUL: ink sticks out of it", and exit code 1. Tones 140 and 161 fail too, and 162
     passes.

### For the owner to decide
README.md or NOTES.md names each of these, but they could hurt. Each ended with exit code 0.

Hidden words can still be read, or guessed:
- A name under a marker that's 35% black, or under white that's 97% opaque, gives "no covers" and
  "Nothing doubtful was found".
- A bar is called safe though tips stick out of it, if the print is tone 210 on white, or is light
  on a dark page that's kept. So is one with accents beside it on a sideways page.
- A JPEG of quality 75, with a name listed exactly, kept 112 pixels of ripples around the cover.
- A name that's erased to 13/255 opaque is written in tone 242 on white. `fix` only says that some
  pixels are transparent.

Readers are told the wrong thing about whose cut it is:
- A `gray` area that touches the agency's bar, or lies inside it, turns the whole bar gray. The same
  goes for a scanner's border. The output only says "painted gray". This is NOTES.md's second open
  question, and a name that's next to the agency's bar is an everyday case.
- `gray 40 40 120 20` beside `hide 160 40 120 20` is painted black, "since it overlaps a black
  cover", though the areas only meet.

What should be published is lost:
- A whole line of print is blacked out if the agency's bars wall it in.
- One `gray` area on a page of light text on dark turns the whole page gray, unless it's kept.
- A PNG that only its EXIF data turns upright is written sideways, if it has no areas.
