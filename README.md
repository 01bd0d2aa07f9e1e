# blackout

A marker stroke that looks black may still hold the letters beneath it. `blackout` is for reporters
who are about to publish scanned pages with parts blacked out. It tests every pixel of each cover,
which is a bar, a stroke or an area that you list. It also finds covers that you didn't list, and
widens them over the tips of letters. Then it writes flattened pages with solid covers, and a review
sheet for you to read.

## Fix some pages

Run these from the project's top folder. They build the program, and fix a demo page that has five
covers, of which only one is safe.

    stet build -o tmp/blackout
    tmp/blackout fix demo/memo.png --areas demo/areas.txt --pdf --out fixed

`fix` says what's wrong with each cover, and ends with these lines:

    Wrote 1 page with solid covers to fixed/pages.
    Wrote them as one PDF too: fixed/document.pdf
    Read fixed/review.html before you publish them.

Open `fixed/review.html` and read each page there. Then publish what's in `fixed/pages/`, or
`fixed/document.pdf`. The `--out` folder has to be new or empty, so remove it before you run the
example again. Before you publish real pages, read [the limits](#limits), since some of them can
leave a secret showing.

You can give any number of pages, as PNG or JPEG files. A JPEG is turned upright as its EXIF data
asks, and is written as a PNG, so `scan-1.jpg` becomes `scan-1.png`.

The PDF is only written if you give `--pdf`. It has a sheet for each page, in the order that you
gave them. It holds the fixed pixels without loss, and no text, file names, dates or producer. A
page of over 72 dpi keeps its real size. Any other has a shorter side of 612 points, as US Letter
does. No side is over 14,400 points.

## Check pages without writing anything

    tmp/blackout check demo/memo.png --areas demo/areas.txt

`check` says whether the pages are safe to publish as they are. For the demo it prints
[demo/check.txt](demo/check.txt), which has lines such as this:

      2. at 226 325 153 28, listed on line 3: DOUBTFUL: red varies by 3/255, green varies by 3/255, blue varies by 3/255

It never passes a JPEG or a cover on one, since the file can hold detail that decoding doesn't show.
Publish what `fix` writes instead.

| Exit code | `fix` | `check` |
|-|-|-|
| 0 | The pages were written. | Nothing doubtful was found. |
| 1 | They were written, but you have to look at the covers or the erased pixels that it names. Its last line says why. | A page isn't safe as it is. |
| 2 | An input is wrong or can't be read, or the folder can't be written. | An input is wrong or can't be read. |

## List the areas to hide

Each line of the `--areas` file is `hide`, `gray` or `keep`, then X, Y, width and height in pixels
from the top left corner, then the page's file name without its folders. Measure a JPEG's areas as
your viewer shows it, and list them under the JPEG's own name.

    # A comment has a line of its own.
    hide 192 292 232 28 memo.png
    gray 226 325 153 28 memo.png
    keep 150 150 450 50 memo.png

- A `hide` area is always covered, whether or not it's already blacked out.
- A `gray` area is for your own cuts, so that readers can tell them from those of the agency that
  released the document. It's checked and widened just as a `hide` area is, but `fix` paints its
  cover in tone 96 of 255, even if it was already black. All other covers are black, so keep the
  line if you fix a page again.
- A `keep` area spares a photo, a logo, a square bullet or a heavy headline that would otherwise be
  taken for an unlisted cover. It also spares words in an opening or a notch of an unlisted cover.

The search for unlisted covers finds dark strokes and erased patches of at least a certain
*thickness*, and one and a half times that long. The thickness is 1/160 of the page's longer side,
which is about 1.8 mm on a whole sheet. A page's height counts as at most twice its width for this.
`--thickness PIXELS` sets another size, as a cropped or very wide page may need. Most of the
distances below are measured by it.

## Limits

### These can leave a secret showing

- **The search misses some covers, so list everything that you mean to hide.** It doesn't find
  white-out, blurring or scribbles, and can miss a stroke that was scanned as a coarse or pale
  pattern of dots. A slanted stroke has to be thicker to be found. One of 27 pixels is missed at
  45°, where the thickness is 21.
- **Erased letters can still be read, so don't erase them.** Transparent pixels are written white,
  so on off-white paper more contrast shows what was erased. A pixel counts as erased if it's more
  than half transparent, and `fix` names the rectangle around any that are outside the final covers
  and `keep` areas. List a `hide` area over them, and fix the original again. It doesn't name pixels
  that are at least half opaque, or any on a page that's mostly transparent. The fixed page has no
  transparency left, so `check` passes it though the letters can be read.
- **Words that are just over a twentieth opaque are written faintly.** A pixel of up to 12/255, or
  3276/65535, isn't visible and is written white. But at 13/255, black is written as tone 242, which
  more contrast would show. `check` fails any such page.
- **A JPEG has faint ripples around each word.** Compression leaves them up to a block away, which
  is 8 pixels, or 16 in a color JPEG. Covers aren't widened for that, and you won't be warned. So
  list an area that reaches at least 16 pixels past the word on every side. That goes for a PNG that
  was once a JPEG too.
- **Faint marks beside a cover, or in a large opening in it, aren't noticed.** That includes the
  tips of very pale print, and of light print on a dark ground.
- **Some underscores and accents are left with no warning.** A mark is *low* if it's at most half
  the thickness high. A low mark makes a cover doubtful if it's within half the thickness above or
  below, and within the cover's width. `fix` covers it, or if it could as well be the next line's,
  names the cover. But these can still show:
  - A mark that's farther away is missed. So is one that touches a letter of the next line, and
    looks like part of it.
  - A higher mark, or one that reaches past the cover's end, is missed unless it's as small as an
    accent and no other print is by it.
  - A round mark under the cover passes for the dot of an i, if it's nearer to a stem below it.
  - Accents beside a cover on a sideways page are missed, so save each PNG upright first.
- **What's in a kept opening is published,** even if it's faint or was meant to be hidden. Only ink
  that touches a wall, or a dot or a low mark near one, stays covered.
- **A cover's width can suggest how long a name is.** List a wider area where that matters.
- **A message in how a file is encoded isn't noticed,** such as one in the bits that pad its rows,
  though `fix` encodes each page afresh. A few bytes could also be disguised as an odd resolution or
  gamma.

### These can lose something that should be read

- **A widened cover can swallow a neighboring letter, so read around each one.** `fix` names any
  cover that ink still touches, such as one that cut into the line above. But a letter that's
  swallowed whole can't be told from a tip, so you won't be told of it.
- **A kept photo is blacked out whole** if a listed area or a ruled line is 1 or 2 pixels from it.
- **An opening only stays if you keep the whole of it, so take in some paper around it.** An opening
  or a notch stays, but for the cover's margin, if it's wholly inside one `keep` area, over twice
  the thickness wide and at least the thickness high. For a notch, take in the ends of both its
  walls. Any other can be blacked out with no warning, though `fix` prints "kept at".
- **Kept words near an opening's wall can be lost.** Ink there that may be a hidden word's stays
  covered by a band along that side, which can cut into them, and `fix` names the cover. A letter
  that lies flat against a wall can be taken for part of it, and lost with no warning.
- **Damage to a JPEG that still decodes isn't noticed,** since the format has no checksum. Read the
  fixed page.

### These can mislead readers about whose cut it is

- **Your gray cover can be painted black, so leave some paper between it and a black one.** A cover
  has just one color. So a gray one that overlaps a `hide` area's cover or an unlisted one is
  painted black, and `fix` says so. So is one that takes in an unlisted stroke which sticks out of
  your `gray` areas by the thickness or more. A `gray` area that only meets a `hide` area can be
  painted black too.
- **The agency's stroke can be painted gray.** One that sticks out by less than the thickness is
  taken for yours. Between two `gray` areas, that can be a stretch of up to twice the thickness. A
  bar that's kept, or is too thin to be found, is only ink, so a gray cover can be widened over it.

### These can make `check` fail a fixed page

- Where a gray cover meets a black one, or nearly does, `check` can take them for one doubtful
  cover.
- On dim paper, of tone 140 to 161, `check` fails the gray cover that `fix` painted. It can do so on
  somewhat darker paper too.
- A cover's edge follows a kept opening's, so `check` can fail it if that's ragged.

### Some files are refused, and large ones need memory

- Only PNG and JPEG files are read. Export a PDF's pages as images first, and convert any other
  format. An animated PNG is refused. A JPEG can be baseline or progressive, in 8-bit gray or color,
  with the usual subsampling.
- An area is refused on a PNG that only its EXIF data turns upright.
- A page can have up to 150,000,000 pixels, and be up to 100,000 wide or high.
- One page of 15,000 by 10,000 takes from 0.5 GB of memory in gray to 2.4 GB in 16-bit color with
  alpha, and each core works on a page of its own. On four cores, 100 noisy color pages of 300 dpi
  (1.4 GB) took 5 seconds to check and 9 to fix, in under 800 MB. As many noisy color JPEGs took 14
  seconds to fix. `--pdf` also holds as much memory as the PDF's size, which was 1 GB for those.

## What is proved

These are proved for every page once it has been decoded, and for the covers that were listed or
found.

- A cover is only called safe if it's fully opaque and every bit of every channel is the same all
  over it.
- A page is only called safe if all its covers are, no pixel is less than opaque, and the PNG reader
  reported no extra data. `check` exits with 0 just when every page that it reports on is safe.
- `check` never calls a JPEG safe, or any cover on one.
- Every `hide` or `gray` area lies within a final cover. Widening never uncovers anything, and
  cutting out the kept openings that were found uncovers nothing else.
- Each final cover is black all over or tone 96 all over, whatever was beneath it, even where covers
  overlap.
- Only a `gray` area's cover can be gray. It is gray unless it takes in a stroke that was found to
  stick out of the `gray` areas, or overlaps a cover that does, a `hide` area's cover or an unlisted
  one, directly or through other `gray` areas' covers.
- Outside the final covers, every opaque pixel is unchanged, and every one that's at most a
  twentieth opaque is pure white. The fixed page has the original's size and color channels, and no
  alpha or palette.
- Two pages that differ only inside their `hide` and `gray` areas get final covers of the same
  outlines and colors, as long as the same covers were already solid.
- A cover is marked as touched if any pixel beside it on the fixed page, outside the final covers,
  is dark enough to be ink. That says nothing of ink that's clear of the cover.
- On a page that's found to be mostly opaque, each pixel that's more than half transparent is in a
  final cover, a `keep` area or the rectangle of erased pixels that `fix` reports.
- `fix` exits with 0 just when it reports no erased pixels, and no cover that's marked as touched,
  as having ink that runs on or a mark left near it, or as cutting into a kept opening.
- The covers that `fix` reports are the ones that it painted, and it makes each PNG from the painted
  page.
- The PDF is made from as many fixed pages as you gave. Each side that's worked out for a sheet is
  over 0 and at most 14,400 points.
- The resolution, gamma and color settings that are passed on have at most 32 bytes each, and never
  three printable ones in a row. Of those, a JPEG only passes on its resolution.
- A page is refused if its header gives over 150,000,000 pixels, or over 100,000 a side. So is a PNG
  that the reader finds to be animated, or finds to be turned by its EXIF data if it has any areas.
- `check` changes no file. `fix` only writes by saving a whole folder, with replacing turned off.

As it runs, the program is only allowed to read the files that you name and write the `--out`
folder, and it can't use the network.

## What is only tested

Tests check the following, but no proof does. No real scan and no PDF viewer have been tried.

- Each page that you give is the one that's examined, painted, reported and saved under its name.
  The proofs are about the steps, and don't follow a page from your file to the folder.
- Unlisted covers are found, a cover takes in its light corners, notches and windows, and the
  rectangles that replace a stroke hold all of it.
- A final cover takes in little else. The proofs set no limit on its size.
- Letter tips are found. Generated scans of real type, at 100 to 300 dpi, with skew, noise and a
  wavering marker, in gray or dithered, have to lose every trace of the covered words.
- Underscores and accents are found, and told from the dot of an i.
- Kept openings are found, they stay or are named, and ink that sticks into them is covered.
- A stroke that sticks out of the `gray` areas is told from one that doesn't, and is painted black.
  So it's only tested that the agency's bars stay black.
- A `gray` area gets the same outline, exit codes and output from `check` as a `hide` area.
- The right pixels count as ink, no untouched cover is marked, and each marked one reaches the
  output and the review sheet.
- A page that's mostly opaque is told from one that isn't, and the rectangle of erased pixels is no
  larger than it has to be.
- A partly transparent pixel that's visible gets the right shade, an invisible one's color can't
  move a cover, and color under transparency is noticed.
- The review sheet reveals nothing hidden. Pages are redrawn under their covers, and have to give
  the same sheet and the same fixed page. Rule 3 in NOTES.md lists what those may depend on.
- PNG files are read and written as a separate plain version does it, and extra data or an EXIF
  rotation in one is found.
- JPEG samples of each kind give exactly libjpeg's pixels, with none from past the page's edges. A
  JPEG is turned upright, its extra data is found, and a damaged one is refused.
- A page at the size limit, or one that only looks animated, is still taken.
- The PDF has each page in its place, pixel for pixel, on a sheet of the right size, and nothing
  else. A separate strict reader accounts for every byte.
- The list of areas is read correctly, each page gets its own areas, and the results are worded as
  they should be.
- The folder appears whole or not at all, even if the disk or the power fails.

## The code

src/main.stet takes each page through these modules, in order.

1. `drafts` works out which covers there are, with `strokes`, `gaps` and `boxing`.
2. `judging` has `inspection` test each one, and shapes it with `ink`, `widening` and `small_marks`.
   Then `openings` cuts out what's kept.
3. `examination` gathers the findings, with the colors from `shades` and the erased pixels from
   `erasures`.
4. `redaction` flattens and paints the page, and `examination` looks at it again.
5. `report` and `review` put the findings into words.

The file formats are in src/png/, src/zlib/, src/jpeg/ and src/pdf/. The proofs that compare two
pages are in src/proofs/, and the tests of whole commands are in src/commands/. To check everything,
run `stet prove --thorough` and then `stet test --thorough --scripts`. [NOTES.md](NOTES.md) has the
finer rules.
