import random
import ./audit { audit_contents }
import ./pixel { rgb, rgba, transparent }
import ./png/decoder { decode }
import ./plain/recovery { recover }
import ./plain/rendering { render }
import ./scenes { BoxCount, any_boxes, default_limits, flattened_over, night_and_sand }
import ./style { single }
import ./terms { Bounds, Trial }

// One pixel with each mark: recovered, mismatched, clear and unknown.
fn small_report() -> Report {
  var copies = flattened_over(night_and_sand(4, 1), (x, _) => {
    (:normal, if x < 2 { rgb(200, 10, 10) } else { transparent })
  })

  copies.pairs[0].flat.pixels[1] = rgb(200, 20, 10)
  copies.pairs[1].background.pixels[3] = copies.pairs[0].background.pixels[3]
  limits = Limits { ..default_limits, tolerance: 1 }
  report(render(4, 1, recover(copies, limits, [:normal])), limits, none, [])
}

test "the pictures show what was recovered, and what wasn't" {
  files = small_report().files
  expect files.map(file => file.name) == ["layer-1-normal.png", "map.png", "layers.json"]
  expect decode(files[0].bytes).pixels == [rgb(200, 10, 10), rgba(0, 0, 0, 0)]
  expect decode(files[1].bytes).pixels
    == [rgb(255, 255, 255), rgb(255, 0, 0), rgb(0, 0, 0), rgb(0, 128, 255)]
}

test "the manifest states the limits, the counts and each layer's place" {
  expect small_report().files[2].bytes.utf8_lossy().words().list().join("")
    == `{"width":4,"height":1,"tolerance":1,"min_contrast":32,`
      + `"pixels":{"clear":1,"recovered":1,"unknown":1,"mismatched":1},`
      + `"layers":[{"file":"layer-1-normal.png","blend":"normal","x":0,"y":0,"mirrored_x":2,`
      + `"group":1,"width":2,"height":1,"recovered":1,"mismatched":1,"squared_errors":{"normal":50},`
      + `"ties":[]}]}`
}

test "the summary says the same" {
  expect small_report().summary == """
    layer-1-normal.png: 2x1 at 0,0, mirrored at 2,0, 1 mismatched
    pixels recovered within 1 level: 1 in layers, 1 clear
    pixels not recovered: 1 unknown, 1 mismatched
    """
}

fn report_of(width: Int, layers: [LayerFile], together: u16? = none, pins: [Pin] = []) -> Report {
  counts = Counts { clear: 0, recovered: 0, unknown: 0, mismatched: 0 }
  report(Rendering { width, height: 9, layers, map: [], counts }, default_limits, together, pins)
}

fn Report.entries(self) -> List<audit.Entry> {
  json.decode<audit.Manifest>(@files[@files.size - 1].bytes.utf8_lossy()).layers
}

// Each style has one of three errors, or wasn't tried.
test "every style that did as well as the chosen one is named, and no other" {
  errors = [each(0..4), each(0..4), each(0..4)]
  trials = Blend.all
    .filter(blend => errors[Int(blend)] < 3)
    .map(blend => Trial { style: single(blend), squared_error: errors[Int(blend)] })
  winners = trials.filter(trial => trial.squared_error == errors.min()).map(trial => trial.style)
  if winners.is_empty() { return }

  (mismatched, count) = each((0, ""), (7, ", 7 mismatched"))
  bounds = Bounds { x: 0, y: 0, width: 9, height: 1 }
  output = report_of(9, [
    LayerFile { style: winners[0], trials, bounds, recovered: 1, mismatched, png: [] },
  ])
  others = winners[1..].map(style => "{style.name}")
  ending = match others {
    [one] => ", ties with {one}"
    [_, _] => ", ties with add and multiply"
    else => ""
  }

  expect output.summary.lines()[0].ends_with("mirrored at 0,0{count}{ending}")
  expect output.entries()[0].ties == others
}

// Its pictures are only labels.
fn stack_at(x: Size, trials: [Trial]) -> LayerFile {
  LayerFile {
    style: :normal_over_add,
    trials,
    bounds: Bounds { x, y: 0, width: 2, height: 1 },
    recovered: 1,
    mismatched: 1,
    png: concat(["upper {x}"]),
    lower_png: concat(["lower {x}"]),
  }
}

test "a stack is two layers, and the upper one's line speaks for the piece" {
  output = report_of(9, [
    stack_at(0, [
      Trial { style: :normal, squared_error: 90 },
      Trial { style: :normal_over_add, squared_error: 50 },
      Trial { style: :normal_over_multiply, squared_error: 50 },
    ]),
  ])

  expect output.files[..2].map(file => "{file.name}: {file.bytes.utf8_lossy()}")
    == ["layer-1-add.png: lower 0", "layer-2-normal.png: upper 0"]
  expect output.summary.lines()[..2] == [
    "layer-1-add.png: 2x1 at 0,0, mirrored at 7,0",
    "layer-2-normal.png: 2x1 at 0,0, mirrored at 7,0, over layer 1, 1 mismatched, ties with normal-over-multiply",
  ]

  [lower, upper] = output.entries() else panic("there are two")
  expect (lower.blend, lower.over, upper.blend, upper.over) == ("add", none, "normal", 1)
  expect lower == audit.Entry { ..upper, file: lower.file, blend: lower.blend, over: none }
  expect upper.ties == ["normal-over-multiply"]
  expect upper.squared_errors.keys() == ["normal", "normal-over-add", "normal-over-multiply"]
}

test "numbers and groups count both layers of a stack" {
  output = report_of(30, [0, 3, 10, 20, 23].map(x => stack_at(x, [])), 1)
  entries = output.entries()
  expect (entries[0].file, entries[9].file) == ("layer-01-add.png", "layer-10-normal.png")
  expect entries.filter_map(entry => entry.over) == [1, 3, 5, 7, 9]
  expect entries.map(entry => entry.group) == [1, 1, 1, 1, 5, 5, 7, 7, 7, 7]
  expect entries.map(entry => entry.mirrored_x) == [25, 25, 28, 28, 18, 18, 5, 5, 8, 8]
}

test "what's inside a pinned or grouped box keeps its place there" (seed: u64, count: BoxCount) {
  set_time_limit(120s)
  var rng = random.new(seed)
  (boxes, side) = any_boxes(edit rng, count)
  layers = boxes.map(bounds => {
    stack = LayerFile { ..stack_at(0, []), bounds }
    if rng.chance(0.2) { stack } else { LayerFile { ..stack, style: :normal, lower_png: none } }
  })

  for together in [none, some(u16(rng.below(side / 4)))] {
    free = report_of(side, layers, together).entries()
    audit_contents(free)
    if free.is_empty() { return }

    // The widest layer is the likeliest to have others inside it.
    widest = free.find_max_by(own => own.width) else panic("there's a layer")
    numbers = [widest + 1, rng.between(1, free.size)]
    pinned = report_of(side, layers, together, numbers.map(number => Pin("{number}"))).entries()
    audit_contents(pinned)
    expect pinned == free.map(own => {
      if audit.is_held(own, free, numbers) {
        audit.Entry { ..own, mirrored_x: own.x, pinned: true }
      } else {
        own
      }
    })
  }
}
