// What a recovery leaves for its user: the files of the output folder, and a summary to print.
import json { Json }
import ./blend { Blend }
import ./edges { Edges }
import ./frames { first_frames }
import ./mirror { mirror }
import ./pins { Pin, has_layer, index_of, is_for }
import ./style { Style }
import ./terms { Counts, LayerFile, Limits, Rendering }

pub data File { name: Text, bytes: List<u8> }
pub data Report { files: List<File>, summary: Text }

// The contents of layers.json.
data Manifest is Json {
  width: Int,
  height: Int,
  tolerance: Int,
  min_contrast: Int,
  pixels: Counts,
  layers: List<Entry>,
}

data Entry {
  file: Text,
  blend: Blend,
  x: Int,
  y: Int,
  mirrored_x: Int,
  pinned: Bool? = none,  // it's true, or else left out
  group: Int,
  over: Int? = none,
  width: Int,
  height: Int,
  recovered: Int,
  mismatched: Int,
  squared_errors: Map<Text, Int>,
  ties: List<Style>,
}

pub fn report(take rendering: Rendering, limits: Limits, together: u16?, pins: [Pin]) -> Report {
  entries = hold_pinned(lay_out(rendering.layers, together, rendering.width), pins)
  var files = List<File>()
  for layer in take rendering.layers {
    LayerFile { png, lower_png, .. } = take layer
    if take lower_png is some(bytes) { files.push(File { name: entries[files.size].file, bytes }) }
    files.push(File { name: entries[files.size].file, bytes: png })
  }

  manifest = Manifest {
    width: rendering.width,
    height: rendering.height,
    tolerance: limits.tolerance,
    min_contrast: limits.min_contrast,
    pixels: rendering.counts,
    layers: entries,
  }

  files.push(File { name: "map.png", bytes: take rendering.map })
  files.push(File {
    name: "layers.json",
    bytes: concat([json.pretty(json.encode(manifest)), "\n"]),
  })

  Report { files, summary: manifest.summary() }
}

// An entry for each picture. A stack is mirrored as one box, and its effect comes first.
fn lay_out(layers: [LayerFile], together: u16?, canvas_width: Int) -> List<Entry> {
  claim are_lined_up(result) and are_spaced(result)
  claim every entry in result { entry.pinned is none }

  places = mirror(layers.map(layer => layer.bounds), together, canvas_width)
  digits = "{layers.size + layers.count(layer => layer.style.effect is not none)}".size
  var entries = List<Entry>(), first_numbers = List<Int>()
  for i, layer in layers {
    invariant first_numbers.size == i
    invariant every j, own in first_numbers {
      own <= entries.size and every earlier in first_numbers[..j] { earlier < own }
    }

    invariant every entry in entries {
      any j in 0..i {
        places[j].first < i
          and entry.group == first_numbers[places[j].first]
          and (entry.x, entry.mirrored_x) == (layers[j].bounds.x, places[j].x)
      }
    }

    number = entries.size + 1
    first_numbers.push(number)
    (x, group) = (places[i].x, first_numbers[places[i].first])
    if layer.style.effect is some(effect) {
      entries.push(describe(layer, effect, number, digits, x, group))
      entries.push(Entry {
        ..describe(layer, layer.style.top, number + 1, digits, x, group),
        over: number,
      })
    } else {
      entries.push(describe(layer, layer.style.top, number, digits, x, group))
    }
  }

  entries
}

// A pin holds its layer's whole group in place, so that neither a group nor a stack is torn apart,
// and all that's inside their boxes. That's always whole groups too, since a layer that's near one
// inside a box is either inside that box or near it.
fn hold_pinned(entries: [Entry], pins: [Pin]) -> List<Entry> {
  proved require are_lined_up(entries) and are_spaced(entries)
  claim succeeds == every pin in pins { has_layer(pin, entries.size) }
  claim if succeeds { result.size == entries.size }

  // Those groups stay where they are, and nothing else about any layer changes.
  claim if succeeds {
    every i, entry in entries {
      if is_held(entry.group, entries, pins) {
        result[i] == Entry { ..entry, mirrored_x: entry.x, pinned: true }
      } else {
        result[i] == entry
      }
    }
  }

  // A layer that was named never moves.
  claim if succeeds {
    every pin in pins {
      every i, entry in result {
        if is_for(pin, i) { entry.mirrored_x == entry.x and entry.pinned == true }
      }
    }
  }

  // Neither does one that's inside the box of a layer that was named, or of another in its group.
  claim if succeeds {
    every frame in entries {
      every entry in result {
        if is_named(frame.group, entries, pins) and entry.is_inside(frame) {
          entry.mirrored_x == entry.x and entry.pinned == true
        }
      }
    }
  }

  // No pin pulls a stack or a group apart.
  claim if succeeds { are_lined_up(result) and are_spaced(result) }

  var named = Set<Int>()
  for pin in pins { named.add(entries[index_of(pin, entries.size)].group) }
  prove every entry in entries {
    named.has(entry.group) == is_named(entry.group, entries, pins)
  }

  frames = entries.filter(entry => named.has(entry.group))
  held = groups_inside(entries, frames)
  prove every entry in entries { held.has(entry.group) == is_held(entry.group, entries, pins) }
  entries.map(entry => {
    if held.has(entry.group) { Entry { ..entry, mirrored_x: entry.x, pinned: true } } else { entry }
  })
}

// The groups that have a layer inside the box of any of these frames.
fn groups_inside(entries: [Entry], frames: [Entry]) -> Set<Int> {
  claim every group: Int {
    result.has(group) == any entry in entries { entry.group == group and is_framed(entry, frames) }
  }

  var groups = Set<Int>()
  found = first_frames(entries.map(entry => entry.edges()), frames.map(frame => frame.edges()))
  for i, entry in entries {
    invariant every group: Int {
      groups.has(group) == any own in entries[..i] { own.group == group and is_framed(own, frames) }
    }

    if found[i] is not none { groups.add(entry.group) }
  }

  groups
}

spec fn is_framed(entry: Entry, frames: [Entry]) -> Bool {
  any frame in frames { entry.is_inside(frame) }
}

fn Entry.edges(self) -> Edges {
  Edges { left: @x, top: @y, right: @x + @width, bottom: @y + @height }
}

// A layer is inside its own box, so this includes the groups that are named.
spec fn is_held(group: Int, entries: [Entry], pins: [Pin]) -> Bool {
  any entry in entries {
    entry.group == group and any frame in entries {
      is_named(frame.group, entries, pins) and entry.is_inside(frame)
    }
  }
}

spec fn is_named(group: Int, entries: [Entry], pins: [Pin]) -> Bool {
  any pin in pins {
    any i, entry in entries { is_for(pin, i) and entry.group == group }
  }
}

spec fn Entry.is_inside(self, frame: Entry) -> Bool {
  frame.x <= @x
    and @x + @width <= frame.x + frame.width
    and frame.y <= @y
    and @y + @height <= frame.y + frame.height
}

// Whether the layers of each group keep their order and spacing.
spec fn are_spaced(entries: [Entry]) -> Bool {
  every a in entries {
    every b in entries {
      if a.group == b.group { a.mirrored_x - b.mirrored_x == a.x - b.x }
    }
  }
}

// Whether each upper layer comes just after its effect, and has the same box, mirrored or not.
spec fn are_lined_up(entries: [Entry]) -> Bool {
  every i, upper in entries {
    if upper.over is some(number) {
      i > 0 and number == i and upper.is_lined_up_with(entries[i - 1])
    }
  }
}

spec fn Entry.is_lined_up_with(self, other: Entry) -> Bool {
  (@x, @y, @width, @height) == (other.x, other.y, other.width, other.height)
    and (@mirrored_x, @pinned, @group) == (other.mirrored_x, other.pinned, other.group)
}

fn describe(
  layer: LayerFile,
  blend: Blend,
  number: Int,
  digits: Size,
  mirrored_x: Int,
  group: Int,
) -> Entry {
  claim result.blend == blend and result.over is none and result.pinned is none
  claim result.x == layer.bounds.x and result.y == layer.bounds.y
  claim result.width == layer.bounds.width and result.height == layer.bounds.height
  claim result.mirrored_x == mirrored_x and result.group == group
  claim every other: Style { result.ties.has(other) == layer.is_tied_with(other) }

  Entry {
    file: "layer-{number.zero_pad(digits)}-{blend.name}.png",
    blend,
    x: layer.bounds.x,
    y: layer.bounds.y,
    mirrored_x,
    group,
    width: layer.bounds.width,
    height: layer.bounds.height,
    recovered: layer.recovered,
    mismatched: layer.mismatched,
    squared_errors: Map.of(layer.trials, trial => ("{trial.style.title}", trial.squared_error)),
    ties: layer.ties(),
  }
}

fn Manifest.summary(self) -> Text {
  var text = ""
  for i, entry in @layers {
    text.add("{entry.file}: {entry.width}x{entry.height} at {entry.x},{entry.y}")
    text.add(", mirrored at {entry.mirrored_x},{entry.y}")
    if entry.pinned == true { text.add(", pinned") }
    is_lower = @layers.get(i + 1)?.over is not none
    if not is_lower { text.add(entry.remarks()) }
    text.add("\n")
  }

  text.add("pixels recovered within {@tolerance.with_noun("level", "levels")}: ")
  text.add("{@pixels.recovered} in layers, {@pixels.clear} clear\n")
  text.add("pixels not recovered: {@pixels.unknown} unknown, {@pixels.mismatched} mismatched")
  text
}

// These are said once for each piece.
fn Entry.remarks(self) -> Text {
  var text = ""
  if @over is some(number) { text.add(", over layer {number}") }
  if @mismatched > 0 { text.add(", {@mismatched} mismatched") }
  if not @ties.is_empty() {
    text.add(", ties with {@ties.map(other => other.title).join(" and ")}")
  }

  text
}
