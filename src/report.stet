// What a recovery leaves for its user: the files of the output folder, and a summary to print.
import json { Json }
import ./blend { Blend }
import ./mirror { Place, mirror }
import ./terms { Counts, LayerFile, Limits, Rendering }

pub data File { name: Text, bytes: List<u8> }
pub data Report { files: List<File>, summary: Text }

// The contents of layers.json.
data Manifest is Json {
  width: Int,
  height: Int,
  tolerance: Int,
  min_contrast: Int,
  pixels: Counts,
  layers: List<Entry>,
}

data Entry {
  file: Text,
  blend: Blend,
  x: Int,
  y: Int,
  mirrored_x: Int,
  group: Int,
  width: Int,
  height: Int,
  recovered: Int,
  mismatched: Int,
  squared_errors: Map<Text, Int>,
  ties: List<Blend>,
}

pub fn report(take rendering: Rendering, limits: Limits, together: u16?) -> Report {
  places = mirror(rendering.layers.map(layer => layer.bounds), together, rendering.width)
  digits = "{rendering.layers.size}".size
  var entries = List<Entry>(), files = List<File>()
  for i, layer in take rendering.layers {
    name = "layer-{(i + 1).zero_pad(digits)}-{layer.blend.name}.png"
    entries.push(describe(name, layer, places[i]))
    files.push(File { name, bytes: take layer.png })
  }

  manifest = Manifest {
    width: rendering.width,
    height: rendering.height,
    tolerance: limits.tolerance,
    min_contrast: limits.min_contrast,
    pixels: rendering.counts,
    layers: entries,
  }

  files.push(File { name: "map.png", bytes: take rendering.map })
  files.push(File {
    name: "layers.json",
    bytes: concat([json.pretty(json.encode(manifest)), "\n"]),
  })

  Report { files, summary: manifest.summary() }
}

fn describe(file: Str, layer: LayerFile, place: Place) -> Entry {
  claim result.file == file and result.blend == layer.blend
  claim result.x == layer.bounds.x and result.y == layer.bounds.y
  claim result.width == layer.bounds.width and result.height == layer.bounds.height
  claim result.mirrored_x == place.x and result.group == place.first + 1
  claim every other: Blend { result.ties.has(other) == layer.is_tied_with(other) }

  Entry {
    file,
    blend: layer.blend,
    x: layer.bounds.x,
    y: layer.bounds.y,
    mirrored_x: place.x,
    group: place.first + 1,
    width: layer.bounds.width,
    height: layer.bounds.height,
    recovered: layer.recovered,
    mismatched: layer.mismatched,
    squared_errors: Map.of(layer.trials, trial => ("{trial.blend.name}", trial.squared_error)),
    ties: layer.ties(),
  }
}

fn Manifest.summary(self) -> Text {
  var text = ""
  for entry in @layers {
    text.add("{entry.file}: {entry.width}x{entry.height} at {entry.x},{entry.y}")
    text.add(", mirrored at {entry.mirrored_x},{entry.y}")
    if entry.mismatched > 0 { text.add(", {entry.mismatched} mismatched") }
    if not entry.ties.is_empty() {
      text.add(", ties with {entry.ties.map(other => other.name).join(" and ")}")
    }

    text.add("\n")
  }

  text.add("pixels recovered within {@tolerance.with_noun("level", "levels")}: ")
  text.add("{@pixels.recovered} in layers, {@pixels.clear} clear\n")
  text.add("pixels not recovered: {@pixels.unknown} unknown, {@pixels.mismatched} mismatched")
  text
}
