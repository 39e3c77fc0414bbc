// Checks the saved files against the rules in NOTES.md. It uses no recovery and no formula of the
// program's, so it also covers what the proofs leave out: the files, and the handing on of jobs.
import json { Json }
import ./picture { Picture }
import ./plain/copies { Copies }
import ./png/decoder { decode }
import ./terms { Bounds, Limits }

pub data Manifest is Json {
  width: Int,
  height: Int,
  tolerance: Int,
  min_contrast: Int,
  pixels: Map<Text, Int>,
  layers: List<Entry>,
}

pub data Entry {
  file: Text,
  blend: Text,
  x: Int,
  y: Int,
  mirrored_x: Int,
  pinned: Bool?,
  group: Int,
  over: Int?,
  width: Int,
  height: Int,
  recovered: Int,
  mismatched: Int,
  squared_errors: Map<Text, Int>,
  ties: List<Text>,
}

table name_of(color: u32) -> Str {
  0xff00_0000 => "clear"
  0xffff_ffff => "recovered"
  0xffff_8000 => "unknown"
  0xff00_00ff => "mismatched"
  else        => "no mark"
}

fn byte(pixel: u32, index: Int) -> Int { Int(pixel.le_bytes()[index]) }

fn gap(a: u32, b: u32) -> Int {
  List.filled_by(3, c => (byte(a, c) - byte(b, c)).abs()).max() else 0
}

// CSS's formulas, for one channel.
fn laid(blend: Str, paint: u32, c: Int, level: Int) -> Int {
  (color, alpha) = (F64(byte(paint, c)) / 255.0, F64(byte(paint, 3)) / 255.0)
  under = F64(level) / 255.0
  exact = match blend {
    "normal" => alpha * color + (1.0 - alpha) * under
    "add" => min(under + alpha * color, 1.0)
    "multiply" => alpha * color * under + (1.0 - alpha) * under
    else => panic("there's no such style")
  }

  (255.0 * exact).round().to_int_clamped(0, 255)
}

// By how many levels these paints, laid on in order, miss each channel of each copy.
fn misses(copies: Copies, spot: Int, entries: [Entry], paints: [u32]) -> List<Int> {
  copies.pairs.flat_map(pair => List.filled_by(3, c => {
    var level = byte(pair.background.pixels[spot], c)
    for i, entry in entries { level = laid(entry.blend, paints[i], c, level) }
    (level - byte(pair.flat.pixels[spot], c)).abs()
  }))
}

fn change_at(copies: Copies, spot: Int) -> Int { misses(copies, spot, [], []).max() else 0 }

fn is_unknown(copies: Copies, limits: Limits, spot: Int) -> Bool {
  unders = copies.pairs.map(pair => pair.background.pixels[spot])
  unders.all(a => unders.all(b => gap(a, b) < limits.min_contrast))
}

// Grows each piece from its first pixel, a neighbor at a time.
fn pieces_of(copies: Copies, limits: Limits) -> List<List<Int>> {
  var is_free = List.filled_by(copies.pixel_count(), spot => {
    not is_unknown(copies, limits, spot) and 2 * change_at(copies, spot) > limits.tolerance
  })

  var pieces = List<List<Int>>()
  for first in 0..copies.pixel_count() {
    var piece = List<Int>()
    var waiting: List<(Int, Int)> = [(first % copies.width, first / copies.width)]
    while waiting.pop() is some((x, y)) {
      if not (0 <= x < copies.width) or is_free.get(y * copies.width + x) != true { continue }
      is_free[y * copies.width + x] = false
      piece.push(y * copies.width + x)
      for step in 0..9 { waiting.push((x + step % 3 - 1, y + step / 3 - 1)) }
    }

    if piece.any(spot => change_at(copies, spot) > limits.tolerance) { pieces.push(piece) }
  }

  pieces
}

// Each piece's entries, of which a stack has two.
pub fn by_piece(layers: [Entry]) -> List<List<Entry>> {
  var pieces = List<List<Entry>>()
  for i, entry in layers {
    if entry.over is none {
      pieces.push([entry])
      continue
    }

    lower = layers[i - 1]
    expect entry.over == i and entry.blend == "normal" and lower.blend != "normal"
    expect lower == Entry { ..entry, file: lower.file, blend: lower.blend, over: none }
    pieces[pieces.size - 1].push(entry)
  }

  pieces
}

// `read` gives one file of the output folder.
pub fn audit(copies: Copies, limits: Limits, together: Int?, read: fn(Str) -> List<u8>) {
  manifest = json.decode<Manifest>(read("layers.json").utf8_lossy())
  expect (manifest.width, manifest.height) == (copies.width, copies.height)
  expect manifest.tolerance == limits.tolerance and manifest.min_contrast == limits.min_contrast

  marks = decode(read("map.png")).pixels.map(color => name_of(color))
  expect marks.size == copies.pixel_count() and manifest.pixels.values().sum() == marks.size
  for name, count in manifest.pixels { expect marks.count(mark => mark == name) == count }

  pieces = pieces_of(copies, limits)
  entries = by_piece(manifest.layers)
  expect entries.size == pieces.size
  var is_in_piece = List.filled(marks.size, false)
  for i, own in entries {
    for spot in pieces[i] { is_in_piece[spot] = true }
    audit_piece(copies, limits, own, own.map(entry => decode(read(entry.file))), pieces[i], marks)
  }

  for i, entry in manifest.layers { expect entry.file.ends_with("{i + 1}-{entry.blend}.png") }

  // A stack counts as one box, so its group is numbered here by pieces.
  firsts = entries.map(own => own[0])
  audit_places(firsts.map(box_of), together, copies.width, firsts.map(own => {
    first = firsts.find(manifest.layers[own.group - 1]) else panic("a group begins in mid-stack")
    (first + 1, own.mirrored_x)
  }))

  audit_contents(manifest.layers)

  // These runs have no `--pin`.
  expect manifest.layers.all(entry => entry.pinned is none)

  // A listing of the folder shows the layers in their order.
  expect manifest.layers.map(entry => entry.file).is_sorted()

  for spot, mark in marks {
    expect (mark == "unknown") == is_unknown(copies, limits, spot)
    expect (mark == "recovered" or mark == "mismatched") == is_in_piece[spot]
    if mark == "clear" { expect change_at(copies, spot) <= limits.tolerance }
  }
}

const style_names = ["normal", "add", "multiply", "normal-over-add", "normal-over-multiply"]

fn audit_piece(
  copies: Copies,
  limits: Limits,
  entries: [Entry],
  pictures: [Picture],
  piece: [Int],
  marks: [Str],
) {
  (xs, ys) = (piece.map(spot => spot % copies.width), piece.map(spot => spot / copies.width))
  entry = entries[0]
  expect pictures.all(picture => (picture.width, picture.height) == (entry.width, entry.height))
  expect xs.min() == entry.x and xs.max() == entry.x + entry.width - 1
  expect ys.min() == entry.y and ys.max() == entry.y + entry.height - 1
  expect entry.recovered == piece.count(spot => marks[spot] == "recovered")
  expect entry.mismatched == piece.size - entry.recovered

  // Each recovered pixel's paint is taken out as it's checked, and there mustn't be any other.
  var rest = pictures.map(picture => picture.pixels), error = 0
  for i, spot in piece {
    if marks[spot] != "recovered" { continue }
    var paints = List<u32>()
    for edit pixels in rest {
      paints.push(replace(edit pixels[(ys[i] - entry.y) * entry.width + xs[i] - entry.x], 0))
    }

    // Nothing is made up behind solid paint.
    if paints is [lower, upper] and byte(upper, 3) == 255 { expect lower == 0 }
    own = misses(copies, spot, entries, paints)
    expect own.all(miss => miss <= limits.tolerance)
    error += own.sum(miss => miss * miss)
  }

  expect rest.all(pixels => pixels.all(paint => paint == 0))

  // A mismatched pixel has no paint to measure, but it missed by more than the tolerance.
  style = entries.reversed().map(own => own.blend).join("-over-")
  recorded = entry.squared_errors[style]
  expect entry.squared_errors.values().min() == recorded
  expect style_names.first_where(name => entry.squared_errors.get(name) == recorded) == style
  expect entry.ties == style_names
    .map(name => "{name}")
    .filter(name => { name != style and entry.squared_errors.get(name) == recorded })

  expect recorded >= error + entry.mismatched * Int(limits.tolerance + 1).pow(2)
  if entry.mismatched == 0 { expect recorded == error }
}

// How many numbers lie between two ranges, each given by its start and size.
fn between(a: Int, a_size: Int, b: Int, b_size: Int) -> Int {
  max(0, max(b - (a + a_size), a - (b + b_size)))
}

fn is_inside(a: Bounds, b: Bounds) -> Bool {
  b.x <= a.x and a.x + a.width <= b.x + b.width and b.y <= a.y and a.y + a.height <= b.y + b.height
}

fn box_of(entry: Entry) -> Bounds {
  Bounds { x: entry.x, y: entry.y, width: entry.width, height: entry.height }
}

// What's inside the box of a pinned layer, or of a piece that's grouped with another, keeps its
// place in that box.
pub fn audit_contents(layers: [Entry]) {
  for frame in layers {
    is_grouped = layers.count(own => own.group == frame.group and own.over is none) > 1
    if frame.pinned != true and not is_grouped { continue }
    for own in layers {
      if is_inside(box_of(own), box_of(frame)) {
        expect own.mirrored_x - frame.mirrored_x == own.x - frame.x
      }
    }
  }
}

// Whether pins with these numbers hold this layer: it's in one of their groups, or inside a layer
// that is.
pub fn is_held(entry: Entry, layers: [Entry], numbers: [Int]) -> Bool {
  layers.any(own => {
    numbers.any(number => layers[number - 1].group == own.group)
      and is_inside(box_of(entry), box_of(own))
  })
}

fn are_near(a: Bounds, b: Bounds, together: Int?) -> Bool {
  together is some(pixels)
    and between(a.x, a.width, b.x, b.width) <= pixels
    and between(a.y, a.height, b.y, b.height) <= pixels
    and not is_inside(a, b)
    and not is_inside(b, a)
}

// `places` has each layer's group and mirrored x. Each group is grown from its first layer, by
// trying every pair. A box that's near any other also takes in those inside it.
pub fn audit_places(boxes: [Bounds], together: Int?, width: Int, places: [(Int, Int)]) {
  expect places.size == boxes.size
  is_grouped = boxes.map(a => boxes.any(b => are_near(a, b, together)))
  var is_free = List.filled(boxes.size, true)
  for first in 0..boxes.size {
    if not replace(edit is_free[first], false) { continue }
    var members: List<Int> = [first], done = 0
    while members.get(done) is some(member) {
      done += 1
      for i, box in boxes {
        if not is_free[i] { continue }
        if are_near(boxes[member], box, together)
            or (is_grouped[member] and is_inside(box, boxes[member]))
            or (is_grouped[i] and is_inside(boxes[member], box)) {
          is_free[i] = false
          members.push(i)
        }
      }
    }

    // The group is moved, and not flipped, onto the columns that a mirror takes it to.
    columns = members.flat_map(i => [boxes[i].x, boxes[i].x + boxes[i].width - 1]).sorted()
    shift = width - 1 - columns[columns.size - 1] - columns[0]
    for i in members {
      expect places[i] == (first + 1, boxes[i].x + shift)
      expect 0 <= places[i].1 <= width - boxes[i].width
    }
  }
}
