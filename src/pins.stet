// Which layers `--pin` names, and which it holds in place.
import ./arrangement { PlacedLayer, are_lined_up, are_spaced }
import ./edges { Edges }
import ./frames { first_frames }

// A layer's number as it was typed. One that's too large for an Int is still a number, which no
// layer has.
pub type Pin = Text where is_counting_number(it), "has to be a whole number of 1 or more"

fn is_counting_number(text: Str) -> Bool {
  digits = text.trim_prefix("+").bytes
  digits.all(digit => digit.is_digit()) and digits.any(digit => digit != '0')
}

pub data NoSuchLayer { pin: Pin, layer_count: Size }

pub fn NoSuchLayer.message(self) -> Text {
  verb = if @layer_count == 1 { "is" } else { "are" }
  "--pin {@pin} names no layer: there {verb} {@layer_count.with_noun("layer", "layers")}"
}

spec fn is_for(pin: Pin, index: Int) -> Bool { pin.to_int() == index + 1 }

spec fn has_layer(pin: Pin, layer_count: Int) -> Bool {
  pin.to_int() is some(number) and 1 <= number <= layer_count
}

// Where the pin's layer is, in a list of all the layers.
fn index_of(pin: Pin, layer_count: Size) -> Size fails NoSuchLayer {
  claim succeeds == has_layer(pin, layer_count)
  claim if succeeds { result < layer_count and is_for(pin, result) }

  if pin.to_int() is some(number) and 1 <= number <= layer_count { return number - 1 }
  fail NoSuchLayer { pin, layer_count }
}

// A pin holds its layer's whole group in place, so that neither a group nor a stack is torn apart,
// and all that's inside their boxes. That's always whole groups too, since a layer that's near one
// inside a box is either inside that box or near it.
pub fn hold_pinned(layers: [PlacedLayer], pins: [Pin]) -> List<PlacedLayer> {
  proved require are_lined_up(layers) and are_spaced(layers)
  claim succeeds == every pin in pins { has_layer(pin, layers.size) }
  claim if succeeds { result.size == layers.size }

  // Those groups stay where they are, and nothing else about any layer changes.
  claim if succeeds {
    every i, layer in layers {
      if is_held(layer.group, layers, pins) {
        result[i] == PlacedLayer { ..layer, mirrored_x: layer.bounds.x, is_pinned: true }
      } else {
        result[i] == layer
      }
    }
  }

  // A layer that was named never moves.
  claim if succeeds {
    every pin in pins {
      every i, layer in result {
        if is_for(pin, i) { layer.mirrored_x == layer.bounds.x and layer.is_pinned }
      }
    }
  }

  // Neither does one that's inside the box of a layer that was named, or of another in its group.
  claim if succeeds {
    every frame in layers {
      every layer in result {
        if is_named(frame.group, layers, pins) and layer.bounds.is_inside(frame.bounds) {
          layer.mirrored_x == layer.bounds.x and layer.is_pinned
        }
      }
    }
  }

  // No pin pulls a stack or a group apart.
  claim if succeeds { are_lined_up(result) and are_spaced(result) }

  var named = Set<Int>()
  for pin in pins { named.add(layers[index_of(pin, layers.size)].group) }
  prove every layer in layers {
    named.has(layer.group) == is_named(layer.group, layers, pins)
  }

  frames = layers.filter(layer => named.has(layer.group))
  held = groups_inside(layers, frames)
  prove every layer in layers { held.has(layer.group) == is_held(layer.group, layers, pins) }
  layers.map(layer => {
    if held.has(layer.group) {
      PlacedLayer { ..layer, mirrored_x: layer.bounds.x, is_pinned: true }
    } else {
      layer
    }
  })
}

// The groups that have a layer inside the box of any of these frames.
fn groups_inside(layers: [PlacedLayer], frames: [PlacedLayer]) -> Set<Int> {
  claim every group: Int {
    result.has(group) == any layer in layers { layer.group == group and is_framed(layer, frames) }
  }

  var groups = Set<Int>()
  found = first_frames(
    layers.map(layer => Edges.of(layer.bounds)),
    frames.map(frame => Edges.of(frame.bounds)),
  )
  for i, layer in layers {
    invariant every group: Int {
      groups.has(group) == any own in layers[..i] { own.group == group and is_framed(own, frames) }
    }

    if found[i] is not none { groups.add(layer.group) }
  }

  groups
}

spec fn is_framed(layer: PlacedLayer, frames: [PlacedLayer]) -> Bool {
  any frame in frames { layer.bounds.is_inside(frame.bounds) }
}

// A layer is inside its own box, so this includes the groups that are named.
spec fn is_held(group: Int, layers: [PlacedLayer], pins: [Pin]) -> Bool {
  any layer in layers {
    layer.group == group and any frame in layers {
      is_named(frame.group, layers, pins) and layer.bounds.is_inside(frame.bounds)
    }
  }
}

spec fn is_named(group: Int, layers: [PlacedLayer], pins: [Pin]) -> Bool {
  any pin in pins {
    any i, layer in layers { is_for(pin, i) and layer.group == group }
  }
}
