// Draws contour lines for any numeric field of records that were sampled at scattered points.

pub module
