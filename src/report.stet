// What a recovery leaves for its user: the files of the output folder, and a summary to print.
import json { Json }
import ./arrangement { PlacedLayer, arrange }
import ./blend { Blend }
import ./pins { Pin, hold_pinned }
import ./style { Style, Tier }
import ./terms { Counts, LayerFile, Limits, Rendering }

pub data File { name: Text, bytes: List<u8> }
pub data Report { files: List<File>, summary: Text }

// The contents of layers.json.
data Manifest is Json {
  width: Int,
  height: Int,
  tolerance: Int,
  min_contrast: Int,
  pixels: Counts,
  layers: List<Entry>,
}

// A layer as layers.json lists it, with the keys in this order.
data Entry {
  file: Text,
  blend: Blend,
  x: Int,
  y: Int,
  mirrored_x: Int,
  pinned: Bool? = none,  // it's true, or else left out
  group: Int,
  over: Int? = none,
  width: Int,
  height: Int,
  recovered: Int,
  mismatched: Int,
  squared_errors: Map<Text, Int>,
  ties: List<Style>,
}

pub fn report(take rendering: Rendering, limits: Limits, together: u16?, pins: [Pin]) -> Report {
  layers = hold_pinned(arrange(rendering.layers, together, rendering.width), pins)
  digits = "{layers.size}".size
  var entries = List<Entry>(), files = List<File>()
  for layer in layers {
    edit piece = rendering.layers[layer.piece]
    entry = describe(layer, piece, digits)
    files.push(File { name: entry.file, bytes: take_picture(edit piece, layer.tier) })
    entries.push(entry)
  }

  manifest = Manifest {
    width: rendering.width,
    height: rendering.height,
    tolerance: limits.tolerance,
    min_contrast: limits.min_contrast,
    pixels: rendering.counts,
    layers: entries,
  }

  files.push(File { name: "map.png", bytes: take rendering.map })
  files.push(File {
    name: "layers.json",
    bytes: concat([json.pretty(json.encode(manifest)), "\n"]),
  })

  Report { files, summary: manifest.summary() }
}

// The pictures are most of a run's memory, so they're moved and not copied.
fn take_picture(edit piece: LayerFile, tier: Tier) -> List<u8> {
  match tier {
    :lower => piece.lower_png.take() else panic("a stack has a picture of its effect")
    :upper => replace(edit piece.png, [])
  }
}

fn file_name(number: Int, digits: Size, blend: Blend) -> Text {
  "layer-{number.zero_pad(digits)}-{blend.name}.png"
}

fn errors_by_style(piece: LayerFile) -> Map<Text, Int> {
  Map.of(piece.trials, trial => ("{trial.style.title}", trial.squared_error))
}

fn describe(layer: PlacedLayer, piece: LayerFile, digits: Size) -> Entry {
  // It's listed where it was placed.
  claim result.x == layer.bounds.x and result.y == layer.bounds.y
  claim result.width == layer.bounds.width and result.height == layer.bounds.height
  claim (result.mirrored_x, result.group, result.over)
    == (layer.mirrored_x, layer.group, layer.over)
  claim if layer.is_pinned { result.pinned == true } else { result.pinned is none }

  // None of the rest depends on its place, so no pin changes it.
  claim result.file == file_name(layer.number, digits, layer.blend) and result.blend == layer.blend
  claim result.recovered == piece.recovered and result.mismatched == piece.mismatched
  claim result.squared_errors == errors_by_style(piece) and result.ties == piece.ties()
  claim every other: Style { result.ties.has(other) == piece.is_tied_with(other) }

  Entry {
    file: file_name(layer.number, digits, layer.blend),
    blend: layer.blend,
    x: layer.bounds.x,
    y: layer.bounds.y,
    mirrored_x: layer.mirrored_x,
    pinned: if layer.is_pinned { true } else { none },
    group: layer.group,
    over: layer.over,
    width: layer.bounds.width,
    height: layer.bounds.height,
    recovered: piece.recovered,
    mismatched: piece.mismatched,
    squared_errors: errors_by_style(piece),
    ties: piece.ties(),
  }
}

fn Manifest.summary(self) -> Text {
  var text = ""
  for i, entry in @layers {
    text.add("{entry.file}: {entry.width}x{entry.height} at {entry.x},{entry.y}")
    text.add(", mirrored at {entry.mirrored_x},{entry.y}")
    if entry.pinned == true { text.add(", pinned") }
    is_lower = @layers.get(i + 1)?.over is not none
    if not is_lower { text.add(entry.remarks()) }
    text.add("\n")
  }

  text.add("pixels recovered within {@tolerance.with_noun("level", "levels")}: ")
  text.add("{@pixels.recovered} in layers, {@pixels.clear} clear\n")
  text.add("pixels not recovered: {@pixels.unknown} unknown, {@pixels.mismatched} mismatched")
  text
}

// These are said once for each piece.
fn Entry.remarks(self) -> Text {
  var text = ""
  if @over is some(number) { text.add(", over layer {number}") }
  if @mismatched > 0 { text.add(", {@mismatched} mismatched") }
  if not @ties.is_empty() {
    text.add(", ties with {@ties.map(other => other.title).join(" and ")}")
  }

  text
}
