// Writes the load for time_load.py into the working folder: ten pictures like photographs, ten flat
// illustrations and a stock of 120 yarns. The PNGs have libpng's usual filters and compression.
//
//   cc -O2 make_load.c -lpng -lm -o make_load

#include <math.h>
#include <png.h>
#include <stdint.h>
#include <stdio.h>
#include <stdlib.h>

static uint64_t state;
static int width, height;
static unsigned char *pixels;

// Returns a number from 0 up to 1.
static double uniform(void) {
  state = state * 6364136223846793005u + 1442695040888963407u;
  return (state >> 11) / 9007199254740992.0;
}

static double bell(void) { return (uniform() + uniform() + uniform() - 1.5) * 2; }

// Adds a grid of random colors, blended smoothly, with `cells` of them across the picture.
static void add_gradients(float *levels, int cells, double brightness, double tint) {
  int columns = cells + 2, count = columns * (cells * height / width + 2);
  float *grid = malloc(sizeof(float) * 3 * count);
  for (int i = 0; i < count; i++) {
    double shared = brightness * bell();
    for (int c = 0; c < 3; c++) grid[3 * i + c] = shared + tint * bell();
  }

  for (int y = 0; y < height; y++) {
    for (int x = 0; x < width; x++) {
      float u = (float)x * cells / width, v = (float)y * cells / width;
      float *top = grid + 3 * ((int)v * columns + (int)u), *bottom = top + 3 * columns;
      u -= (int)u, v -= (int)v;
      u *= u * (3 - 2 * u), v *= v * (3 - 2 * v);
      for (int c = 0; c < 3; c++) {
        levels[3 * (y * width + x) + c] += (top[c] * (1 - u) + top[c + 3] * u) * (1 - v)
                                         + (bottom[c] * (1 - u) + bottom[c + 3] * u) * v;
      }
    }
  }

  free(grid);
}

static void draw_photograph(int number) {
  float *levels = calloc(3 * width * height, sizeof(float));
  add_gradients(levels, 2, 35, 30);
  add_gradients(levels, 5 + number % 4, 25, 20);
  add_gradients(levels, 23, 12, 6);
  add_gradients(levels, 110, 5, 2);
  double grain = 2 + number % 5 * 1.5;
  for (int i = 0; i < width * height; i++) {
    double shared = number % 2 ? grain * bell() : 0;
    for (int c = 0; c < 3; c++) {
      double own = (number % 2 ? grain / 3 : grain) * bell();
      pixels[3 * i + c] = fmin(fmax(128 + levels[3 * i + c] + shared + own, 0), 255);
    }
  }

  free(levels);
}

// The first shape is the background. Odd pictures have smoothed edges.
static void draw_illustration(int number) {
  for (int shape = 0; shape < 200 + 30 * number; shape++) {
    double color[3] = {256 * uniform(), 256 * uniform(), 256 * uniform()};
    double cx = width * uniform(), cy = height * uniform(), angle = shape % 3 ? 3 * uniform() : 0;
    double a = shape ? 30 + 500 * uniform() * uniform() : 1e5, b = a * (0.4 + uniform());
    double reach = hypot(a, b), cosine = cos(angle), sine = sin(angle);
    for (int y = fmax(cy - reach, 0); y < fmin(cy + reach, height); y++) {
      for (int x = fmax(cx - reach, 0); x < fmin(cx + reach, width); x++) {
        double u = (x - cx) * cosine + (y - cy) * sine, v = (y - cy) * cosine - (x - cx) * sine;
        double inside = shape % 2 ? (1 - sqrt(u * u / a / a + v * v / b / b)) * fmin(a, b)
                                  : fmin(a - fabs(u), b - fabs(v));
        double cover = number % 2 ? fmin(inside + 0.5, 1) : inside > 0;
        unsigned char *pixel = pixels + 3 * (y * width + x);
        for (int c = 0; c < 3 && cover > 0; c++) pixel[c] += ((int)color[c] - pixel[c]) * cover;
      }
    }
  }
}

static void save(const char *kind, int number) {
  char name[32];
  snprintf(name, sizeof name, "%s%d.png", kind, number);
  png_image image = {
    .version = PNG_IMAGE_VERSION, .width = width, .height = height, .format = PNG_FORMAT_RGB};
  if (!png_image_write_to_file(&image, name, 0, pixels, 0, NULL)) exit(1);
}

int main(void) {
  for (int number = 0; number < 10; number++) {
    state = number + 1;
    width = 3000 + number % 3 * 12, height = 4000 + number % 4 * 8;
    pixels = calloc(3 * width, height);
    draw_photograph(number);
    save("photo", number);
    draw_illustration(number);
    save("flat", number);
    free(pixels);
  }

  FILE *stock = fopen("yarns.txt", "w");
  for (int yarn = 0; yarn < 120; yarn++) {
    fprintf(stock, "#%06x Yarn %d\n", (int)(uniform() * 0x1000000), yarn);
  }

  return fclose(stock) != 0;
}
