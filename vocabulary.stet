// Grows a dictionary over a network of meanings, by compounding, deriving and stretching old words.

pub module

import ./sketch

pub type Sketch = sketch.Sketch
pub type Meaning = sketch.Meaning
pub type Link = sketch.Link
pub type LinkKind = sketch.LinkKind
pub type Affix = sketch.Affix
pub type Side = sketch.Side
pub type Problem = sketch.Problem
