# contours
A Stet package that draws contour lines for any numeric field of records that were sampled at scattered points.
