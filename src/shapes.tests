// Shapes that several modules' tests use.

import ./geometry { Point }

pub fn point(x: F64, y: F64) -> Point { Point { x, y } }
