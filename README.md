# blackout

A marker stroke that looks black may still hold the letters beneath it. `blackout` tests every pixel
of the covers on your scanned pages, finds covers that you didn't list, widens them over letter
tips, and writes flattened pages with solid black covers and a review sheet.

## Try it

    stet build -o tmp/blackout
    tmp/blackout check demo/memo.png --areas demo/areas.txt
    tmp/blackout fix demo/memo.png --areas demo/areas.txt --out fixed

The demo has five covers, and only one of them is safe. `check` prints
[demo/check.txt](demo/check.txt), which has lines such as this:

      2. at 226 325 153 28, listed on line 3: DOUBTFUL: red varies by 3/255, green varies by 3/255, blue varies by 3/255

`fix` makes a new folder. Open `fixed/review.html`, read each page there, and then publish what's
in `fixed/pages/`. Both commands take any number of pages, as PNG files of any kind.

| Exit code | `check` | `fix` |
|-|-|-|
| 0 | Nothing doubtful was found. | The pages were written. |
| 1 | A page isn't safe as it is. | They were written, but ink runs on from a cover, so look at it. |
| 2 | An input is wrong or can't be read. | The same, or the folder can't be written. |

## Listing areas

Each line of the `--areas` file is `hide` or `keep`, then X, Y, width and height in pixels from the
top left corner, then the page's file name without its folders.

    # A comment has a line of its own.
    hide 192 292 232 28 memo.png
    keep 150 150 450 50 memo.png

`hide` is always covered, whether or not it's already blacked out. `keep` spares a photo, a logo or
a heavy headline that would otherwise be taken for an unlisted cover.

**List everything that you mean to hide.** The search for unlisted covers is a safety net. It finds
dark strokes and erased patches that are at least 1/160 of the page's longer side thick (about
1.8 mm on a whole sheet), and twice that long. `--thickness PIXELS` sets another size, as a cropped
page may need. It doesn't find white-out, blurring or scribbles. And a cover's width can still
suggest how long a name is, so list a wider area where that matters.

## How sure it is

Proved, for every page once it has been decoded:
- A cover is only called safe if it's fully opaque and every bit of every channel is the same all
  over it.
- Every area that's listed to be hidden lies within a final cover, and widening never uncovers
  anything.
- Every pixel in a final cover is black, whatever was beneath it.
- On a gray or RGB page with no transparency or palette, every pixel outside the final covers is
  unchanged.
- The formula for flattening leaves an opaque sample alone, and makes a fully transparent one white.

Only tested:
- Reading and writing PNG, against a separate plain version, and applying that formula to a page.
- Reading the list of areas, and the command that joins these steps and prints their results.
- Finding unlisted covers, letter tips, color under transparency and extra data in a file.
- That the review sheet reveals nothing hidden. It's given no pixels, and only links to the fixed
  pages.
- That the folder appears whole or not at all, even if the disk or the power fails.

Enforced as it runs: it can only read the files that you name and write the `--out` folder, and it
can't use the network.

On four cores, 100 noisy color pages of 300 dpi (1.4 GB) took 5 seconds to check and 9 to fix, in
under 800 MB of memory.

## The code

src/redaction.stet joins the steps for one page: `strokes` finds covers, `inspection` tests them,
`boxing`, `ink` and `widening` shape the final ones, and `flattening` paints them. src/png/ and
src/zlib/ are the file format. [NOTES.md](NOTES.md) has the finer rules.
