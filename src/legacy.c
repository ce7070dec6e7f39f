// The C side of legacy.stet, which passes each call on to the band's older module.
// files: legacy
// cc: -Ilegacy legacy/drillcoord.c -lm
#include "drillcoord.h"
#include "stet.h"

static const struct dc_field *field_of(Level level) {
  static const enum dc_level levels[] = {
    [Level_high_school] = DC_HIGH_SCHOOL,
    [Level_college] = DC_COLLEGE,
    [Level_pro] = DC_PRO,
  };
  return dc_field(levels[level]);
}

static Dimensions legacy_dimensions(Level level) {
  const struct dc_field *field = field_of(level);
  return (Dimensions){
    .goal_to_midfield = field->length_yd / 2,
    .line_spacing = field->line_spacing_yd,
    .front_hash = field->hash_in,
    .back_hash = field->depth_in - field->hash_in,
    .back_sideline = field->depth_in,
  };
}

static Wording legacy_directions(Level level, double x, double y, int64_t marks_per_step) {
  char across[DC_TEXT_SIZE], deep[DC_TEXT_SIZE];
  dc_side_to_side(field_of(level), x, (int)marks_per_step, across);
  dc_front_to_back(field_of(level), y, (int)marks_per_step, deep);
  return (Wording){.across = stet_string(across), .deep = stet_string(deep)};
}
