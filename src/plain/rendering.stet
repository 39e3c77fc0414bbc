// Draws the layers and the map of a recovery that's whole in memory.
import parallel
import ./layer { Layer }
import /src/map { map_color }
import /src/picture { Side }
import /src/png/encoder { encode, encode_indexed }
import ./recovery { Recovery }
import /src/style { single }
import /src/terms { Bounds, Counts, LayerFile, Mark, Rendering }

pub fn render(width: Side, height: Side, recovery: Recovery) -> Rendering {
  marks = recovery.marks
  Rendering {
    width,
    height,
    layers: parallel.map(recovery.layers, layer => render_layer(layer, width)),
    map: encode_indexed(width, height, Mark.all.map(map_color), marks.map(mark => u8(Int(mark)))),
    counts: Counts {
      clear: marks.count(mark => mark is :clear),
      recovered: marks.count(mark => mark is :recovered),
      unknown: marks.count(mark => mark is :unknown),
      mismatched: marks.count(mark => mark is :mismatched),
    },
  }
}

fn render_layer(layer: Layer, canvas_width: Side) -> LayerFile {
  cut = layer.cut_out(canvas_width)
  mismatched = layer.mismatch_count()
  LayerFile {
    style: single(layer.blend),
    trials: layer.trials,
    bounds: Bounds { x: cut.x, y: cut.y, width: cut.picture.width, height: cut.picture.height },
    recovered: layer.spots.size - mismatched,
    mismatched,
    png: encode(cut.picture),
  }
}
