"""Sets words.png, which the scans in scanning.tests are made from. It needs Cairo and DejaVu.

Each word has a band of 64 rows, with its baseline at row 46. The type is 11 points at 300 dpi, and
a sample says how much ink there is. There's one column of bands for each face.
"""
import ctypes
import ctypes.util
from ctypes import c_double, c_void_p

WORDS = ["Ingrid", "Halvorsen", "Kirkjubyggi", "Émilie", "Jaquet", "Müller", "François", "minimum",
         "555-0147", "señor", "quay", "O'Brien", "jiffy", "WAYNE", "Núñez", "même"]
FACES = [(b"DejaVu Serif", 0), (b"DejaVu Serif", 1), (b"DejaVu Sans", 0), (b"DejaVu Sans Mono", 0)]
WIDTH, HEIGHT, BASELINE, ALPHA_ONLY = 320, 64, 46, 2

cairo = ctypes.CDLL(ctypes.util.find_library("cairo"))
cairo.cairo_image_surface_create.restype = cairo.cairo_create.restype = c_void_p
sheet = c_void_p(
    cairo.cairo_image_surface_create(ALPHA_ONLY, WIDTH * len(FACES), HEIGHT * len(WORDS)))
pen = c_void_p(cairo.cairo_create(sheet))
for column, (family, slant) in enumerate(FACES):
    cairo.cairo_select_font_face(pen, family, slant, 0)
    cairo.cairo_set_font_size(pen, c_double(11 * 300 / 72))
    for row, word in enumerate(WORDS):
        cairo.cairo_move_to(pen, c_double(column * WIDTH + 12), c_double(row * HEIGHT + BASELINE))
        cairo.cairo_show_text(pen, word.encode())
cairo.cairo_surface_write_to_png(sheet, b"words.png")
