/* drillcoord: field dimensions, and coordinates for the band's sheets.
 *
 * Positions are in 8-to-5 steps. x runs from midfield, and is negative on side 1.
 * y runs from the front sideline toward the back.
 */
#ifndef DRILLCOORD_H
#define DRILLCOORD_H

#define DC_TEXT_SIZE 80

enum dc_level { DC_HIGH_SCHOOL, DC_COLLEGE, DC_PRO };

struct dc_field {
  int length_yd;       /* goal line to goal line */
  int line_spacing_yd;
  int depth_in;        /* sideline to sideline */
  int hash_in;         /* from a sideline to the nearer hash */
};

const struct dc_field *dc_field(enum dc_level level);

/* These round to 1/marks_per_step of a step. */
void dc_side_to_side(const struct dc_field *field, double x, int marks_per_step,
                     char out[DC_TEXT_SIZE]);
void dc_front_to_back(const struct dc_field *field, double y, int marks_per_step,
                      char out[DC_TEXT_SIZE]);

#endif
