memo.png: 5 covers, 4 doubtful
  1. at 192 292 232 28, listed on line 2: safe
  2. at 226 325 153 28, listed on line 3: DOUBTFUL: red varies by 3/255, green varies by 3/255, blue varies by 3/255
  3. at 661 425 205 30, unlisted: DOUBTFUL: red varies by 235/255, green varies by 232/255, blue varies by 215/255, ink sticks out of it
  4. at 345 564 352 19, unlisted: DOUBTFUL: red varies by 235/255, green varies by 232/255, blue varies by 215/255, ink sticks out of it
  5. at 473 592 183 28, unlisted: DOUBTFUL: red varies by 223/255, green varies by 220/255, blue varies by 208/255, it isn't opaque
  DOUBTFUL: color is stored under transparent pixels
  DOUBTFUL: the file holds extra data, such as text or a thumbnail
Not safe to publish: 1 of 1 page.
