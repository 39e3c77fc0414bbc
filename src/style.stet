// The ways that a piece can come out: as one layer, or as a stack of normal paint over an effect.
import json { Json }
import ./blend { Blend }
import ./pixel { Pixel, transparent }

pub type Effect = Blend where it is not :normal

// Of styles that fit equally well, the earliest wins.
pub table Style        | title: Str             | top: Blend | effect: Effect? {
  normal               | "normal"               | :normal    | none
  add                  | "add"                  | :add       | none
  multiply             | "multiply"             | :multiply  | none
  normal_over_add      | "normal-over-add"      | :normal    | :add
  normal_over_multiply | "normal-over-multiply" | :normal    | :multiply
}

pub Style is Json { casing = :kebab }

pub table single(blend: Blend) -> Style {
  :normal   => :normal
  :add      => :add
  :multiply => :multiply
}

// One pixel's paint in each layer. A single style only has the upper one.
pub data Coat { lower: Pixel = transparent, upper: Pixel = transparent }
