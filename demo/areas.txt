# hide X Y WIDTH HEIGHT PAGE, in pixels from the top left corner
hide 192 292 232 28 memo.png
hide 226 325 153 28 memo.png

# The marker strokes and the erased phone number aren't listed, but they'll be found.
