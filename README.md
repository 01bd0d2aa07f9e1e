# blackout

A marker stroke that looks black may still hold the letters beneath it. `blackout` tests every pixel
of the covers on your scanned pages, finds covers that you didn't list, widens them over letter
tips, and writes flattened pages with solid covers, a review sheet and, if you like, a PDF.

## Try it

    stet build -o tmp/blackout
    tmp/blackout check demo/memo.png --areas demo/areas.txt
    tmp/blackout fix demo/memo.png --areas demo/areas.txt --pdf --out fixed

The demo has five covers, and only one of them is safe. `check` prints
[demo/check.txt](demo/check.txt), which has lines such as this:

      2. at 226 325 153 28, listed on line 3: DOUBTFUL: red varies by 3/255, green varies by 3/255, blue varies by 3/255

`fix` makes a new folder. Open `fixed/review.html`, read each page there, and then publish what's
in `fixed/pages/`, or `fixed/document.pdf` if you gave `--pdf`. Both commands take any number of
pages, as PNG or JPEG files of up to 150,000,000 pixels each, and up to 100,000 wide or high. They
refuse an animated PNG. Export a PDF's pages as images first, and convert any other format.

| Exit code | `check` | `fix` |
|-|-|-|
| 0 | Nothing doubtful was found. | The pages were written. |
| 1 | A page isn't safe as it is. | They were written, but look at the covers or the erased pixels that it names. Its last line says why. |
| 2 | An input is wrong or can't be read. | The same, or the folder can't be written. |

## Listing areas

Each line of the `--areas` file is `hide`, `gray` or `keep`, then X, Y, width and height in pixels
from the top left corner, then the page's file name without its folders.

    # A comment has a line of its own.
    hide 192 292 232 28 memo.png
    gray 226 325 153 28 memo.png
    keep 150 150 450 50 memo.png

`hide` is always covered, whether or not it's already blacked out. `keep` spares a photo, a logo, a
square bullet or a heavy headline that would otherwise be taken for an unlisted cover. It also
spares words in an opening or a notch of an unlisted cover, as described below.

`gray` is for your own cuts, so that readers can tell them from the agency's. It's checked and
widened just as `hide` is, but `fix` paints its cover in tone 96 of 255, even if it was already
black, and says "painted gray". All other covers are black, so keep the line if you fix a page
again.

**Leave some paper between a gray area and a black cover.** A cover has just one color. So a gray
one that overlaps a `hide` area's cover or an unlisted one is painted black, and `fix` says so. So
is one that takes in an unlisted stroke which sticks out of your `gray` areas by the thickness or
more. And where a gray cover meets a black one, or nearly does, `check` can take them for one
doubtful cover.

A stroke that sticks out by less is taken for yours and turns gray, even if it was the agency's.
Between two `gray` areas, that can be a stretch of up to twice the thickness. A bar that's kept, or
is too thin to be found, is only ink, so a gray cover can be widened over it.

**List everything that you mean to hide.** The search for unlisted covers is a safety net. It finds
dark strokes and erased patches that are at least 1/160 of the page's longer side thick (about
1.8 mm on a whole sheet), and one and a half times that long. A page's height counts as at most
twice its width for this. `--thickness PIXELS` sets another size, as a cropped or very wide page may
need.

The search doesn't find white-out, blurring or scribbles, and can miss a stroke that was scanned as
a coarse or pale pattern of dots. And a cover's width can still suggest how long a name is, so list
a wider area where that matters.

**Read around each widened cover.** `fix` names any that ink still touches, such as one that cut
into the line above. But a neighboring letter that's swallowed whole can't be told from a tip, so
you won't be told of it.

A low mark, such as an underscore or an accent, makes a cover doubtful if it's at most half the
thickness high, within half the thickness above or below, and within the cover's width. `fix` covers
it, or if it could as well be the next line's, names the cover. These can still show with no
warning:
- A mark that's farther away, or that touches a letter of the next line and so looks like part of
  it.
- A higher mark, or one that reaches past the cover's end, unless it's as small as an accent and no
  other print is by it.
- A round mark under the cover that's nearer to a stem below it, and so passes for the dot of an i.

**Keep the whole of an opening, with some paper around it.** An opening or a notch stays, but for
the cover's margin, if it's wholly inside one `keep` area, over twice the thickness wide and at
least the thickness high. For a notch, take in the ends of both its walls. Any other can be blacked
out with no warning, though `fix` prints "kept at". And in one that stays:
- Ink that touches a wall, or a dot or a low mark near one, may be a hidden word's. It stays
  covered, with a band along that side, which can cut into the kept words. `fix` names the cover.
- A letter that lies flat against a wall can be taken for part of it, and lost with no warning.
- Whatever else is there is published, even if it's faint or was meant to be hidden. The cover's
  edge follows the opening's, so the fixed page can fail `check` if that's ragged.

**Don't erase letters.** Transparent pixels are written white, so on off-white paper more contrast
shows what was erased. `fix` names the rectangle around any that are more than half transparent and
outside the final covers and `keep` areas. List a `hide` area over them, and fix the original again.
It doesn't name pixels that are at least half opaque, or any on a page that's mostly transparent.
And the fixed page has no transparency left, so `check` passes it though the letters can be read.

**Save each PNG upright first.** An area is refused on a PNG that only its EXIF data turns upright,
and on a sideways page, accents beside a cover can be left showing with no warning.

## From JPEGs to one PDF

    tmp/blackout fix scan-1.jpg scan-2.jpg photo.png --areas areas.txt --pdf --out fixed

A JPEG can be baseline or progressive, in 8-bit gray or color, with the usual subsampling. It's
turned upright as its EXIF data asks, so measure its areas as your viewer shows it, and list them
under its own name. `fix` writes `scan-1.jpg` as `scan-1.png`.

`check` never passes a JPEG or a cover on one, since the file can hold detail that decoding doesn't
show. Publish what `fix` writes instead.

**On a JPEG, list a wider area.** Compression leaves faint ripples of a word up to a block away from
it, which is 8 pixels, or 16 in a color JPEG. Covers aren't widened for that, and you won't be
warned. So list an area that reaches at least 16 pixels past the word on every side. That goes for a
PNG that was once a JPEG too.

The PDF has a sheet for each page, in the order that you gave them. It holds the fixed pixels
without loss, and no text, file names, dates or producer. A page of over 72 dpi keeps its real size.
Any other has a shorter side of 612 points, as US Letter does. No side is over 14,400 points.

## How sure it is

Proved, for every page once it has been decoded, and for the covers that were listed or found:
- A cover is only called safe if it's fully opaque and every bit of every channel is the same all
  over it.
- A page is only called safe if all its covers are, no pixel is less than opaque, and the PNG reader
  reported no extra data. `check` exits with 0 just when every page that it reports on is safe.
- `check` never calls a JPEG safe, or any cover on one.
- Every `hide` or `gray` area lies within a final cover. Widening never uncovers anything, and
  cutting out the kept openings that were found uncovers nothing else.
- Each final cover is black all over or tone 96 all over, whatever was beneath it, even where covers
  overlap.
- Only a `gray` area's cover can be gray. If no stroke on the page is found to stick out of the
  `gray` areas, it is gray unless it overlaps a `hide` area's cover or an unlisted one, directly or
  through other `gray` areas' covers. That the agency's bars stay black is only tested.
- Outside the final covers, every opaque pixel is unchanged, and every one that's at most a
  twentieth opaque is pure white. The fixed page has the original's size and color channels, and no
  alpha or palette.
- Two pages that differ only inside their `hide` and `gray` areas get final covers of the same
  outlines and colors, as long as the same covers were already solid.
- A cover is marked as touched if any pixel beside it on the fixed page, outside the final covers,
  is dark enough to be ink. That says nothing of ink that's clear of the cover.
- On a page that's found to be mostly opaque, each pixel that's more than half transparent is in a
  final cover, a `keep` area or the rectangle of erased pixels that `fix` reports.
- `fix` exits with 0 just when it reports no erased pixels, and no cover that's marked as touched,
  as having ink that runs on or a mark left near it, or as cutting into a kept opening.
- The covers that `fix` reports are the ones that it painted, and it makes each PNG from the painted
  page.
- The PDF is made from as many fixed pages as you gave. Each side that's worked out for a sheet is
  over 0 and at most 14,400 points.
- The resolution, gamma and color settings that are passed on have at most 32 bytes each, and never
  three printable ones in a row. Of those, a JPEG only passes on its resolution.
- A page is refused if its header gives over 150,000,000 pixels, or over 100,000 a side. So is a PNG
  that the reader finds to be animated, or finds to be turned by its EXIF data if it has any areas.
- `check` changes no file. `fix` only writes by saving a whole folder, with replacing turned off.

Only tested:
- That each page that you give is the one that's examined, painted, reported and saved under its
  name. The proofs are about the steps, and don't follow a page from your file to the folder.
- Finding unlisted covers, that a cover takes in its light corners, notches and windows, and that
  the rectangles which replace a stroke hold all of it.
- Telling whether a stroke sticks out of the `gray` areas, and that it's then painted black.
- Finding kept openings, that they stay or are named, and that ink which sticks into them is
  covered.
- Finding underscores and accents, and telling them from the dot of an i.
- Telling whether a page is mostly opaque, and that the rectangle of erased pixels is no larger than
  it has to be.
- That a `gray` area gets the same outline, exit codes and output from `check` as a `hide` area.
- That a final cover takes in little else. The proofs set no limit on its size.
- Finding letter tips. Generated scans of real type, at 100 to 300 dpi, with skew, noise and a
  wavering marker, in gray or dithered, have to lose every trace of the covered words. No real scan
  has been tried.
- How dark a pixel has to be to count as ink, that no untouched cover is marked, and that each
  marked one reaches the output and the review sheet.
- That a page at the size limit, or one that only looks animated, is still taken.
- That the review sheet reveals nothing hidden. Pages are redrawn under their covers, and have to
  give the same sheet and the same fixed page. Rule 3 in NOTES.md lists what those may depend on.
- Reading and writing PNG, against a separate plain version, and finding extra data or an EXIF
  rotation in a file.
- Reading JPEG. Samples of each kind have to give exactly libjpeg's pixels, with none from past the
  page's edges. Turning it upright, finding its extra data and refusing damage are tested too.
- That the PDF has each page in its place, pixel for pixel, on a sheet of the right size, and
  nothing else. A separate strict reader accounts for every byte. No PDF viewer has been tried.
- The shade that any other partly transparent pixel gets, that an invisible one's color can't move a
  cover, and noticing color under transparency.
- Reading the list of areas, giving each page its own, and the wording of the results.
- That the folder appears whole or not at all, even if the disk or the power fails.

Not checked:
- A JPEG's ripples outside the covers, as above.
- Damage to a JPEG that still decodes, since the format has no checksum. Read the fixed page.
- A faint mark on the paper beside a cover, or in a large opening in it. That includes the tips of
  very pale print, and of light print on a dark ground.
- Words that were erased to just over a twentieth opaque. A pixel of up to 12/255, or 3276/65535,
  isn't visible and is written white. But at 13/255, black is written as tone 242, which more
  contrast would show. `check` fails any such page.
- A message in how a file is encoded, such as the bits that pad its rows, though `fix` encodes each
  page afresh. A few bytes could also be disguised as an odd resolution or gamma.

Enforced as it runs: it can only read the files that you name and write the `--out` folder, and it
can't use the network.

On four cores, 100 noisy color pages of 300 dpi (1.4 GB) took 5 seconds to check and 9 to fix, in
under 800 MB of memory. One page of 15,000 by 10,000 takes from 0.5 GB in gray to 2.4 GB in 16-bit
color with alpha, and each core works on a page of its own. 100 noisy color JPEGs of 300 dpi took 14
seconds to fix. `--pdf` also holds as much memory as the PDF's size, which was 1 GB for those.

## The code

src/redaction.stet joins the steps for one page: `strokes` and `gaps` find covers, `inspection`
tests them, `boxing`, `ink` and `widening` shape the final ones, `openings` cuts out what's kept,
`shades` picks their colors, and `flattening` paints them. src/png/, src/zlib/, src/jpeg/ and
src/pdf/ are the file formats, and src/proofs/ has the proofs that compare two pages.
[NOTES.md](NOTES.md) has the finer rules.
