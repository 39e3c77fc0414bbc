// What a recovery leaves for its user: the files of the output folder, and a summary to print.
import json { Json }
import parallel
import ./blend { Blend }
import ./layer { Cutout, Layer }
import ./pixel { Pixel, rgb }
import ./png/encoder
import ./recovery { Recovery }
import ./stack { Stack }
import ./terms { Limits, Mark }

pub data File { name: Text, bytes: List<u8> }
pub data Report { files: List<File>, summary: Text }

// The contents of layers.json.
data Manifest is Json {
  width: Int,
  height: Int,
  tolerance: Int,
  min_contrast: Int,
  pixels: Counts,
  layers: List<Entry>,
}

data Counts { clear: Int, recovered: Int, unknown: Int, mismatched: Int }

data Entry {
  file: Text,
  blend: Blend,
  x: Int,
  y: Int,
  mirrored_x: Int,
  width: Int,
  height: Int,
  recovered: Int,
  mismatched: Int,
  squared_errors: Map<Text, Int>,
}

table map_color(mark: Mark) -> Pixel {
  :clear      => rgb(0, 0, 0)
  :recovered  => rgb(255, 255, 255)
  :unknown    => rgb(0, 128, 255)
  :mismatched => rgb(255, 0, 0)
}

pub fn report(stack: Stack, limits: Limits, recovery: Recovery) -> Report {
  // Each cutout is dropped once it's compressed, since their rectangles may overlap many times.
  digits = "{recovery.layers.size}".size
  encoded = parallel.filled_by(recovery.layers.size, i => {
    layer = recovery.layers[i]
    name = "layer-{(i + 1).zero_pad(digits)}-{layer.blend.name}.png"
    cutout = layer.cut_out(stack.width)
    (describe(name, layer, cutout, stack), File { name, bytes: encoder.encode(cutout.picture) })
  })

  var entries = List<Entry>(), files = List<File>()
  for (entry, file) in take encoded {
    entries.push(entry)
    files.push(file)
  }

  manifest = Manifest {
    width: stack.width,
    height: stack.height,
    tolerance: limits.tolerance,
    min_contrast: limits.min_contrast,
    pixels: count_marks(recovery.marks),
    layers: entries,
  }

  files.push(File { name: "map.png", bytes: draw_map(stack, recovery.marks) })
  files.push(File {
    name: "layers.json",
    bytes: concat([json.pretty(json.encode(manifest)), "\n"]),
  })

  Report { files, summary: manifest.summary() }
}

fn describe(file: Str, layer: Layer, cutout: Cutout, stack: Stack) -> Entry {
  mismatched = layer.mismatch_count()
  Entry {
    file,
    blend: layer.blend,
    x: cutout.x,
    y: cutout.y,
    mirrored_x: cutout.mirrored_x(stack.width),
    width: cutout.picture.width,
    height: cutout.picture.height,
    recovered: layer.spots.size - mismatched,
    mismatched,
    squared_errors: Map.of(layer.trials, trial => ("{trial.blend.name}", trial.squared_error)),
  }
}

fn count_marks(marks: [Mark]) -> Counts {
  Counts {
    clear: marks.count(mark => mark is :clear),
    recovered: marks.count(mark => mark is :recovered),
    unknown: marks.count(mark => mark is :unknown),
    mismatched: marks.count(mark => mark is :mismatched),
  }
}

fn draw_map(stack: Stack, marks: [Mark]) -> List<u8> {
  indexes = marks.map(mark => u8(Int(mark)))
  encoder.encode_indexed(stack.width, stack.height, Mark.all.map(map_color), indexes)
}

fn Manifest.summary(self) -> Text {
  var text = ""
  for entry in @layers {
    text.add("{entry.file}: {entry.width}x{entry.height} at {entry.x},{entry.y}")
    text.add(", mirrored at {entry.mirrored_x},{entry.y}")
    if entry.mismatched > 0 { text.add(", {entry.mismatched} mismatched") }
    text.add("\n")
  }

  text.add("pixels recovered within {@tolerance.with_noun("level", "levels")}: ")
  text.add("{@pixels.recovered} in layers, {@pixels.clear} clear\n")
  text.add("pixels not recovered: {@pixels.unknown} unknown, {@pixels.mismatched} mismatched")
  text
}
