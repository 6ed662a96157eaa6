// Checked polygons with holes, on integer coordinates.

pub module

import ./src/point

pub type Point = point.Point
