/* The sheets that the band already has came from this code. Its faults are left in, because the
 * reprint list depends on knowing exactly what those sheets say. src/legacy.tests records them.
 */
#include "drillcoord.h"

#include <math.h>
#include <stdio.h>
#include <string.h>

#define STEP_IN 22.5
#define YARD_IN 36

static const struct dc_field fields[] = {
  [DC_HIGH_SCHOOL] = {100, 5, 160 * 12, 53 * 12 + 4},
  [DC_COLLEGE] = {100, 5, 160 * 12, 60 * 12},
  [DC_PRO] = {100, 5, 160 * 12, 70 * 12 + 9},
};

const struct dc_field *dc_field(enum dc_level level) { return &fields[level]; }

static double round_steps(double steps, int marks_per_step) {
  return floor(steps * marks_per_step + 0.5) / marks_per_step;
}

/* Writes "on", or a distance and a way such as "2.25 steps behind". */
static void offset_words(double steps, const char *if_negative, const char *if_positive,
                         char *out, size_t size) {
  char number[24];
  size_t end;

  if (steps == 0) {
    snprintf(out, size, "on");
    return;
  }
  snprintf(number, sizeof number, "%.6f", fabs(steps));
  end = strlen(number);
  while (number[end - 1] == '0') end--;
  if (number[end - 1] == '.') end--;
  number[end] = '\0';
  snprintf(out, size, "%s %s %s", number, fabs(steps) == 1 ? "step" : "steps",
           steps < 0 ? if_negative : if_positive);
}

void dc_side_to_side(const struct dc_field *field, double x, int marks_per_step,
                     char out[DC_TEXT_SIZE]) {
  /* Lines are numbered from side 1's goal line. */
  int last = field->length_yd / field->line_spacing_yd, middle = last / 2;
  double spacing = field->line_spacing_yd * YARD_IN / STEP_IN;
  int line = (int)fmax(0, fmin(last, floor(x / spacing + 0.5) + middle));
  double offset = round_steps(x - (line - middle) * spacing, marks_per_step);
  int side = line <= middle ? 1 : 2;
  int yards = (side == 1 ? line : last - line) * field->line_spacing_yd;
  double outward = side == 1 ? -offset : offset;
  char words[48];

  if (line == middle) outward = fabs(outward); /* nothing is inside the 50 */
  offset_words(outward, "inside", "outside", words, sizeof words);

  if (line == middle && outward == 0)
    snprintf(out, DC_TEXT_SIZE, "on the %d", yards);
  else if (yards == 0)
    snprintf(out, DC_TEXT_SIZE, "Side %d: %s the goal line", side, words);
  else
    snprintf(out, DC_TEXT_SIZE, "Side %d: %s the %d", side, words, yards);
}

void dc_front_to_back(const struct dc_field *field, double y, int marks_per_step,
                      char out[DC_TEXT_SIZE]) {
  static const char *names[] = {"front sideline", "front hash", "back hash", "back sideline"};
  double at[] = {0, field->hash_in / STEP_IN, (field->depth_in - field->hash_in) / STEP_IN,
                 field->depth_in / STEP_IN};
  int i, nearest = 0;
  char words[48];

  for (i = 1; i < 4; i++)
    if (fabs(y - at[i]) < fabs(y - at[nearest])) nearest = i;

  offset_words(round_steps(y - at[nearest], marks_per_step), "in front of", "behind", words,
               sizeof words);
  snprintf(out, DC_TEXT_SIZE, "%s the %s", words, names[nearest]);
}
