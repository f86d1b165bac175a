// What can be wrong with a line in a file of patterns.
pub table Problem  | message: Str {
  no_name          | "expected a name, a colon and some stars, as in Kite: 0,0 2,3 0,4 -1,3"
  two_drawings     | "each pattern needs a line of its own, with no colon among its stars"
  repeated_name    | "an earlier pattern has the same name"
  bad_star         | "each star has to be two numbers with only a comma between them, as in 2,-3.5"
  too_few_stars    | "a pattern needs at least three different stars"
  too_close        | "two stars are too close together to tell apart"
  too_wide         | "the stars are too far apart to measure"
  bad_ascension    | "a right ascension has to be like 5h32m00.4s, 5h36.2m or 5.679h"
  bad_declination  | "a declination has to be like -0d17m57.5s, +1d12.5m or 1.94d"
  too_many_hours   | "a right ascension's hours have to be under 24"
  too_many_minutes | "an angle's minutes have to be under 60"
  too_many_seconds | "an angle's seconds have to be under 60"
  past_a_pole      | "a declination has to be from -90 to +90 degrees"
  bad_atlas_star   | "each star has to be two angles and a magnitude, as in 5h36m,-1d12m,1.7"
  bad_magnitude    | "a magnitude has to be a number, as in 2.2 or -1.5"
  no_magnitude     | "a star needs a magnitude where it's first named"
  two_magnitudes   | "a star is named again with a different magnitude"
  mixed_kinds      | "a line can't mix x,y stars with atlas stars"
  span_too_wide    | "the stars span more than 90.0 degrees"
}
