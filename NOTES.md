# Notes

## Rules that must always hold
1. Every pixel in a final cover has exactly one color, whatever was beneath it, and whether it's
   black or gray.
2. A cover with any remaining variation is never passed as safe. Nor is a JPEG, or a cover on one.
3. The review sheet never reveals hidden content. The sheet and the fixed page may depend only on:
   - the list of areas, the thickness, and the page's name, size, colors (gray or RGB), depth and
     hints
   - the kinds of fault that were found: for each cover, which channels vary and whether it's
     opaque, and for the page, whether it has transparency, color under that, or extra data, and
     whether it's stored as JPEG
   - whether a PDF is written
   - the pixels outside the listed areas, since an unlisted cover has to be found from them. But
     detail within such a cover changes nothing while it's dark enough to be part of it, and darker
     than mid-gray.
4. Visible pixels outside the covers stay unchanged.
5. Every area that I list is covered in full, or else nothing is written.
6. A written page holds only its visible pixels and its hints, which for a JPEG is just its
   resolution. It has no extra data and no color under transparency: a pixel that's a twentieth
   opaque or less is written white, whatever it stored.
7. My originals are never changed, and I never get half of a set of pages. If any page is refused,
   nothing is written.
8. If `fix` exits with 0, no ink touches a final cover, and a mostly opaque page has no erased pixel
   outside the final covers and the `keep` areas.
9. The PDF holds the fixed pages, pixel for pixel, and nothing else.
10. Only a `gray` area's cover is ever gray, and a stroke that sticks out of my `gray` areas by the
    thickness never is.
11. Keeping an opening uncovers nothing outside it, and no ink in it that touches the cover.

For a JPEG, these rules are about the decoded, upright pixels.

## Other rules
These are the ones that neither SPEC.md nor README.md gives.

Finding covers
- The default thickness is never under 6 pixels or over 255.
- An unlisted cover is darker than three fifths of the paper's tone, or is erased on a page that's
  mostly opaque. So a scanner's black border counts, and a page of light text on dark is one large
  cover.
- In the search, a light pixel counts as dark if its four neighbors are. So a finely dithered stroke
  is found if it's at least three fifths black, and so is shading that's dithered the same way.
- The paper's tone is the one that a quarter of the pixels lighter than mid-gray reach. So paper
  that's darker than mid-gray can be taken for one large cover, if the page has any light spot.
- The search takes every listed area to be solid black. So a stroke that overlaps or touches one is
  part of that area's cover, and so is another listed area. Gaps aren't filled in a cover that's
  made of listed areas alone, apart from bites when it's replaced.
- A stroke includes these gaps: one that's at most twice the thickness wide, or less than the
  thickness high; a bite out of a corner, of up to twice the thickness each way; and a window that
  it encloses, unless that's over eight times the thickness each way, as inside a scanner's border.
  So a word that's walled in by covers is blacked out, and a larger opening is taken for the page.
- `keep` only spares a stroke that's wholly inside it, apart from any listed areas. It doesn't stop
  a cover from widening into it.

Judging and widening
- There's no tolerance, so nearly every scanned marker stroke is doubtful. So is a listed area that
  takes in some paper, or one where only a palette's index varies.
- A safe cover keeps its outline, and so does one whose only fault is that it's stored as JPEG. Any
  other becomes one or a few rectangles, with a margin of an eighth of the thickness plus a pixel,
  and with any bites between them filled.
- Ink is a fifth darker than the paper nearby. A dark `keep` area only counts as that paper for a
  cover that's wholly inside it.
- A cover that ink touches is doubtful, even if it's solid. So a fixed page can fail `check` where a
  final cover meets other print, where two final covers meet and leave a gap between them, or at a
  kept opening that has dots in it.
- Touching ink is followed for up to twice the thickness. It isn't followed along a ruled line, or
  into the body of the next line of print, which is meant to be read. If any is left, it "runs on".
- Dots and accents are covered if they're above or below a cover, within half the thickness. One may
  be as wide as the thickness if it's flat, as a tilde is.
- Under or over a step, any of an underscore that's more than the thickness away is left, as a stray
  mark.
- A dot or an accent is left if it's level with a letter of the line above and right beside its end,
  or is nearer to a letter under it than to the cover. If it's low and within the cover's width,
  it's a stray mark, unless it's about round and over a stem about as wide, as the dot of an i is.
- All the rectangles of one cover grow up and down by the same amount for tips, so that their steps
  don't show where the tall letters are.
- `fix` says to look at a cover that has a stray mark, that ink runs on from, that takes more of a
  kept opening than its margin, or that ink touches on the page as written, along a side or at a
  corner. Another final cover isn't ink, but a dark kept photo can be. `check` only judges the
  covers as they were given.
- When `fix` exits with 1, its last line gives each reason that holds, with a count.

Gray covers
- Gray is 24,672 on a 16-bit page. A cover that was safe in another color is painted too.
- A stroke sticks out if it has a pixel that's the thickness or more, across or down, from the
  nearest `gray` area. That goes for a stroke between two of them too. The gaps that are filled in a
  stroke don't count.
- A gray final cover that only meets a black one, and shares no pixel with it, stays gray.
- The output of `fix` and the review sheet say "painted gray" for each cover that was, and "painted
  black, since it overlaps a black cover" for any other `gray` area's.

Kept openings
- An opening only has to be over twice the thickness wide somewhere. It may lead out of the `keep`
  area by a crack, or sideways past the end of a wall.
- It's cut out of the final cover with the kept paper outside a notch's mouth, even if the stroke is
  part of a listed area's cover.
- The ink that stays covered in it is all of any that touches the cover, and any dot or low mark
  within half the thickness above or below, other than the dot of an i. The band runs along the
  whole of the nearest side.

Files
- A page is a PNG or a JPEG, as told by its content. A PDF is refused with the advice to export its
  pages as images.
- `check` doesn't pass a page that has any transparency or extra data, wherever it is. That includes
  a palette's unused colors other than grays, two entries in use with the same color, and a
  transparency table that makes no pixel transparent.
- A page is mostly opaque if under half of its pixels are erased, leaving out the `hide` and `gray`
  areas. Only `fix` names erased pixels, with one rectangle for each page, which the sheet also
  outlines.
- Pages are flattened onto white, and written as gray or RGB. A 16-bit page stays 16-bit.
- Only the hints are passed on, which are the resolution, gamma, primaries and sRGB chunks. Color
  profiles and EXIF data aren't.
- A hint is extra data unless its values are ordinary: up to 400,000 pixels a meter, a gamma from
  0.1 to 3, and the primaries of sRGB, Adobe RGB, Display P3 or Rec. 2020.
- A PNG that's damaged, or has more rows than its header says, is refused.
- A PNG is animated if it has an acTL chunk anywhere, even for a single frame. Frames without that
  chunk, which no browser plays, are extra data.
- Only a PNG's eXIf chunk is read to tell whether it asks to be turned or mirrored. With no areas,
  such a page is written as it's stored.
- A line of the list ends with LF, CR LF, a lone CR, a vertical tab, a form feed, U+0085, U+2028 or
  U+2029, and each counts in line numbers.
- A mistaken line in the list of areas stops the run, including any that doesn't begin with exactly
  `hide`, `gray` or `keep`. So does an area that doesn't fit on its page, or whose page wasn't
  given, and two pages with the same file name.
- An option that's given twice is refused.
- `--out` has to be new or empty, in a folder that exists. An interrupted `fix` can leave a hidden
  folder beside it, until the next `fix` to that name.
- The review sheet shows the pages' file names, but never a comment from the list of areas. It names
  each kind of fault, such as "red varies", but gives no measurement of what was beneath.

JPEG
- These are read: 8 bits, Huffman coding, baseline, extended or progressive, and gray, YCbCr or RGB
  with each channel at full or half resolution each way. Any other kind is "unsupported", including
  4:1:1. A file that's damaged or cut short is refused.
- A progressive JPEG that ends properly but leaves out its later scans is read, as long as each
  component has a scan. A file that stops within a scan, or has no end marker, is cut short.
- It's the first EXIF orientation that turns or mirrors a JPEG. Its reported positions and its
  resolution are upright too.
- Extra data is any segment that decoding doesn't need, and any bytes after the image's end. One
  plain JFIF header and one plain Adobe header aren't extra data. Headers and EXIF data that come
  after the first scan are extra data, and aren't followed.
- A table that no scan uses is extra data, unless it's flat, a copy of one that's used, or one of
  the standard's tables for color. So are bytes after a scan's last block, if its last byte is
  padded with ones. Any other stray bytes are damage.
- The resolution that's passed on is the JFIF header's, and not EXIF's. One that isn't ordinary is
  extra data, as in a PNG. A JFIF header with no unit only passes on the shape of its pixels, if
  they aren't square.
- `check` gives "stored as JPEG" as its reason for not passing one. That alone doesn't make `fix`
  exit with 1.
- A JPEG's last extension becomes `.png`, which is added if it has none. A dot that begins a name
  doesn't begin an extension. A PNG keeps its name, whatever that is. `fix` refuses two pages that
  would be written under one name.

PDF
- Each page is at its own depth, with no gamma or primaries. The same pages and options always give
  the same bytes.
- A page's resolution is rounded to whole dots per inch, and has to be over 72 both ways to set its
  sheet's size. Otherwise the pixels are square. A sheet that's too large is scaled down, keeping
  its shape.
