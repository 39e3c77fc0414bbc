// The ways that a piece can come out: as one layer, or as a stack of normal paint over an effect.
import json { Json }
import ./blend { Blend }
import ./pixel { Pixel, transparent }

pub type Effect = Blend where it is not :normal

// Of styles that fit equally well, the earliest wins.
pub table Style        | title: Str             | top: Blend | effect: Effect? {
  normal               | "normal"               | :normal    | none
  add                  | "add"                  | :add       | none
  multiply             | "multiply"             | :multiply  | none
  normal_over_add      | "normal-over-add"      | :normal    | :add
  normal_over_multiply | "normal-over-multiply" | :normal    | :multiply
}

pub Style is Json { casing = :kebab }

pub table single(blend: Blend) -> Style {
  :normal   => :normal
  :add      => :add
  :multiply => :multiply
}

pub fn Style.includes(self, blend: Blend) -> Bool { @top == blend or @effect == blend }

// The styles that these blends can make, in the usual order.
pub fn styles_from(blends: [Blend], may_stack: Bool) -> List<Style> {
  Style.all.filter(style => {
    (may_stack or style.effect is none)
      and Blend.all.all(blend => blends.has(blend) or not style.includes(blend))
  })
}

// One pixel's paint in each layer. A single style only has the upper one.
pub data Coat { lower: Pixel = transparent, upper: Pixel = transparent }

pub type Tier = lower | upper

pub spec fn Coat.paint_in(self, tier: Tier) -> Pixel {
  if tier is :lower { @lower } else { @upper }
}

// The paint of a series of pixels, with a list for each layer. A single style's lower one is empty.
pub data Coats { lower: List<Pixel> = [], upper: List<Pixel> = [] }

pub spec fn coat_in(lower: [Pixel], upper: [Pixel], k: Int) -> Coat {
  Coat { lower: lower.get(k) else transparent, upper: upper.get(k) else transparent }
}

pub spec fn Coats.at(self, k: Int) -> Coat { coat_in(@lower, @upper, k) }

pub fn Coats.blank(style: Style, size: Size) -> Coats {
  Coats {
    lower: List.filled(if style.effect is none { 0 } else { size }, transparent),
    upper: List.filled(size, transparent),
  }
}

// Copies `count` of the other's pixels, from `from` on. Both have to have the same layers.
pub inline fn Coats.put(edit self, at: Size, other: Coats, from: Size, count: Size) {
  claim @upper.size == old @upper.size and @lower.size == old @lower.size
  claim every k: Int {
    @at(k) == if at <= k < at + count { other.at(from + k - at) } else { (old self).at(k) }
  }

  @upper[at..at + count].copy_from(other.upper[from..from + count])
  if @lower.size > 0 or other.lower.size > 0 {
    @lower[at..at + count].copy_from(other.lower[from..from + count])
  }
}
