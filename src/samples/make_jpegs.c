// Writes each sample in jpeg/ with libjpeg, and beside it the pixels that libjpeg reads from it.
// Run it in this folder: cc make_jpegs.c -ljpeg -o make_jpegs && ./make_jpegs && rm make_jpegs
#include <stdio.h>
#include <jpeglib.h>

enum { WIDTH = 35, HEIGHT = 21 };

struct sample {
  const char *name;
  J_COLOR_SPACE colors;
  int across, down, quality, restart_interval, is_progressive, is_cropped;
};

static const struct sample samples[] = {
  {"gray", JCS_GRAYSCALE, 1, 1, 90},
  {"gray-2x2-restarts", JCS_GRAYSCALE, 2, 2, 100, 1},
  {"gray-extended", JCS_GRAYSCALE, 1, 1, 10},
  {"rgb", JCS_RGB, 1, 1, 50},
  {"444", JCS_YCbCr, 1, 1, 75},
  {"422", JCS_YCbCr, 2, 1, 75},
  {"440", JCS_YCbCr, 1, 2, 75},
  {"420-restarts", JCS_YCbCr, 2, 2, 75, 4},
  {"gray-progressive", JCS_GRAYSCALE, 1, 1, 100, 0, TRUE},
  {"420-progressive", JCS_YCbCr, 2, 2, 30, 0, TRUE},
  {"422-progressive-restarts", JCS_YCbCr, 2, 1, 90, 2, TRUE},
  {"420-cropped", JCS_YCbCr, 2, 2, 90, 0, FALSE, TRUE},
};

// Noise, hard stripes and a flat patch, so that there are busy blocks and empty ones.
static int sample_at(int x, int y, int channel) {
  if (y < 8) return (x * 2654435761u + y * 40503u) * (channel + x + y + 7) >> 13 & 255;
  return x < 9 ? (x + y + 2 * channel) / 3 % 2 * 255 : 200 - 50 * channel;
}

static FILE *open_file(const char *name, const char *extension, const char *mode) {
  char path[99];
  snprintf(path, sizeof path, "jpeg/%s.%s", name, extension);
  return fopen(path, mode);
}

static void write_jpeg(struct sample sample) {
  struct jpeg_error_mgr errors;
  struct jpeg_compress_struct out = {.err = jpeg_std_error(&errors)};
  FILE *file = open_file(sample.name, "jpg", "wb");
  jpeg_create_compress(&out);
  jpeg_stdio_dest(&out, file);
  out.image_width = WIDTH;
  out.image_height = HEIGHT;
  out.input_components = 3;
  out.in_color_space = JCS_RGB;
  jpeg_set_defaults(&out);
  jpeg_set_colorspace(&out, sample.colors);
  jpeg_set_quality(&out, sample.quality, FALSE);
  out.comp_info[0].h_samp_factor = sample.across;
  out.comp_info[0].v_samp_factor = sample.down;
  out.restart_interval = sample.restart_interval;
  if (sample.is_progressive) jpeg_simple_progression(&out);
  jpeg_start_compress(&out, TRUE);
  JSAMPLE row[3 * WIDTH], *rows = row;
  for (int y = 0; y < HEIGHT; y++) {
    for (int at = 0; at < 3 * WIDTH; at++) row[at] = sample_at(at / 3, y, at % 3);
    jpeg_write_scanlines(&out, &rows, 1);
  }
  jpeg_finish_compress(&out);
  fclose(file);
}

// Takes a pixel off the header's height and width, which leaves it stored past the page's edges.
static void crop(const char *name) {
  FILE *file = open_file(name, "jpg", "r+b");
  while (getc(file) != 0xff || getc(file) != 0xc0) {}
  fseek(file, 3, SEEK_CUR);
  fwrite((char[]){0, HEIGHT - 1, 0, WIDTH - 1}, 1, 4, file);
  fclose(file);
}

static void write_pixels(const char *name) {
  struct jpeg_error_mgr errors;
  struct jpeg_decompress_struct in = {.err = jpeg_std_error(&errors)};
  FILE *file = open_file(name, "pixels", "wb");
  jpeg_create_decompress(&in);
  jpeg_stdio_src(&in, open_file(name, "jpg", "rb"));
  jpeg_read_header(&in, TRUE);
  jpeg_start_decompress(&in);
  JSAMPLE row[3 * WIDTH], *rows = row;
  while (in.output_scanline < in.output_height) {
    jpeg_read_scanlines(&in, &rows, 1);
    fwrite(row, in.output_components, in.output_width, file);
  }
  fclose(file);
}

int main(void) {
  for (size_t at = 0; at < sizeof samples / sizeof *samples; at++) {
    write_jpeg(samples[at]);
    if (samples[at].is_cropped) crop(samples[at].name);
    write_pixels(samples[at].name);
  }
}
