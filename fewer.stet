// Replaces the needless points of an icon's outlines with a few curves.

pub module

import ./src/geometry

pub type Point = geometry.Point
pub type Handles = geometry.Handles
pub type Curve = geometry.Curve
pub type Node = geometry.Node
pub type Outline = geometry.Outline
