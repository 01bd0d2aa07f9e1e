# Notes

## Open questions
The spec is a short brief, so these were decided here. The owner may want them otherwise.

- **Which image formats?** Only PNG, of every kind. A JPEG, TIFF or PDF is refused, and has to be
  converted first.
- **Is a dark photo, logo or very heavy headline an unlisted cover?** It can't be told from one, so
  it's covered, unless the reporter marks it `keep`. Hiding too much can be undone before
  publication, and hiding too little can't be undone after it.
- **May the review sheet say why a cover was doubtful?** It names the kind of fault, such as "red
  varies", but gives no measurement of what was beneath.

## Rules that must always hold
1. Every pixel in a final cover has exactly one color, whatever was beneath it.
2. A cover with any remaining variation is never passed as safe.
3. The review sheet never reveals hidden content.
4. Visible pixels outside the covers stay unchanged.
5. Every area that I list is covered in full, or else nothing is written.
6. A written page holds only what can be seen: no color under transparency, and no extra data.
7. My originals are never changed, and I never get half of a set of pages.
