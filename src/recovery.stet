// A whole recovery, which is what the command saves. Its claims hold however the jobs were ordered.
import ./band { Band, Layout }
import ./cutout { Layer }
import ./png/encoder { Encoder }
import ./runs { has_pixel }
import ./terms { Counts, LayerFile, Mark, Rendering }

pub spec fn is_recovered(layers: [Layer], x: Int, y: Int) -> Bool {
  any layer in layers { has_pixel(layer.marks.recovered, x, y) }
}

pub spec fn is_mismatched(layers: [Layer], x: Int, y: Int) -> Bool {
  any layer in layers { has_pixel(layer.marks.mismatched, x, y) }
}

pub spec fn mark_for(band: Band, layers: [Layer], x: Int, y: Int) -> Mark {
  if band.is_unknown(x, y) { return :unknown }
  if is_recovered(layers, x, y) { return :recovered }
  if is_mismatched(layers, x, y) { :mismatched } else { :clear }
}

// Whether row y of the map has the right marks, and leaves no pixel that needs paint clear.
pub spec fn is_map_row(row: [u8], y: Int, band: Band, layers: [Layer]) -> Bool {
  band.top() <= y < band.end() and row.size == band.layout.width and every x, index in row {
    index == Int(mark_for(band, layers, x, y))
      and not (index == Int(Mark.clear) and band.is_covered(x, y))
  }
}

// For claims, `map` has the rows that map.png's encoder was given, and `bands` the band of each.
pub type Recovery {
  pub readonly rendering: Rendering,
  pub readonly layers: ProofOnly<List<Layer>>,
  pub readonly map: ProofOnly<List<List<u8>>>,
  pub readonly bands: ProofOnly<List<Band>>,
}
  claim @rendering.layers == @layers.map(layer => layer.file)
  claim @map.size == @rendering.height and @bands.size == @map.size
  claim every y, band in @bands {
    band.layout.width == @rendering.width
      and band.layout.height == @rendering.height
      and is_map_row(@map[y], y, band, @layers)
  }

pub fn Recovery.new(
  layout: Layout,
  take layers: List<Layer>,
  take map: Encoder,
  counts: Counts,
  bands: ProofOnly<List<Band>>,
) -> Recovery {
  proved require map.indexes.size == layout.height and bands.size == layout.height
  proved require every y, band in bands {
    band.layout == layout and is_map_row(map.indexes[y], y, band, layers)
  }

  layers.sort_by(layer => (layer.file.bounds.y, layer.first_x))
  spec sorted = layers
  spec rows = map.indexes
  prove every x: Int {
    every y: Int { is_recovered(sorted, x, y) == is_recovered(old layers, x, y) }
  }

  prove every x: Int {
    every y: Int {
      is_mismatched(sorted, x, y) == is_mismatched(old layers, x, y)
    }
  }

  var files = List<LayerFile>()
  for layer in take layers { files.push(layer.into_file()) }
  rendering = Rendering {
    width: layout.width,
    height: layout.height,
    layers: files,
    map: map.finish(),
    counts,
  }

  Recovery { rendering, layers: proof_only(sorted), map: proof_only(rows), bands }
}

pub fn Recovery.into_rendering(take self) -> Rendering { take @rendering }
