// `--pin`, which keeps a layer where it is.
import random
import server/scenarios { run_command }
import /src/audit { is_held }
import /src/picture { Picture }
import /src/scenes { FewPixels, SmallSide, drawn, stacked_scene }
import ./harness {
  Answer, answer_to, expect_options_blame, expect_refusal, glow_operands, sample_operands, saved,
  with_copies, with_glow, with_samples, with_shots,
}
import ./shots {
  Shot, empty, loose_boxes, on_glow, ring_and_center, row_of, shots_of, solid, solid_red,
}

// Each layer's mirrored x, and what it has for `pinned`.
fn Answer.places(self) -> List<(Int, Bool?)> {
  @manifest.layers.map(layer => (layer.mirrored_x, layer.pinned))
}

test "pins hold their groups and what's inside them, and change nothing else" (
  seed: u64,
  width: SmallSide,
  height: SmallSide,
  together: FewPixels?,
) with scenarios {
  set_time_limit(120s)
  (copies, limits) = stacked_scene(seed, width, height)
  options = if together is some(pixels) { "--stack --together {pixels}" } else { "--stack" }
  with_copies(copies, limits, command => {
    free = answer_to("{command} {options}", "free")
    layers = free.manifest.layers
    if layers.is_empty() { return }

    var rng = random.new(seed)
    numbers = List.filled_by(rng.between(1, 3), _ => rng.between(1, layers.size))
    pins = numbers.map(number => "--pin {number}").join(" ")
    pinned = answer_to("{command} {options} {pins}")

    var expected = copy free
    for i, edit own in expected.manifest.layers {
      if not is_held(own, layers, numbers) { continue }
      expected.lines[i] = free.lines[i].replace(
        "mirrored at {own.mirrored_x},{own.y}",
        "mirrored at {own.x},{own.y}, pinned",
      )
      (own.mirrored_x, own.pinned) = (own.x, true)
    }

    expect pinned == expected
    for name in layers.map(layer => layer.file) + ["map.png"] {
      expect saved("out", name) == saved("free", name)
    }
  })
}

test "a pinned layer stays where it is, and no picture changes" with scenarios {
  set_time_limit(120s)
  with_samples(() => {
    answer = answer_to("{sample_operands} --pin 2")
    expect answer.lines == [
      "layer-1-add.png: 127x127 at 172,9, mirrored at 181,9",
      "layer-2-normal.png: 119x119 at 26,19, mirrored at 26,19, pinned, 24 mismatched",
      "layer-3-multiply.png: 133x85 at 329,30, mirrored at 18,30",
      "pixels recovered within 2 levels: 33635 in layers, 37381 clear",
      "pixels not recovered: 5760 unknown, 24 mismatched",
    ]
    expect answer.places() == [(181, none), (26, true), (18, none)]
    expect saved("out", "layers.json").utf8_lossy().count("pinned") == 1

    before = answer_to(sample_operands, "before")
    for name in before.manifest.layers.map(layer => layer.file) + ["map.png"] {
      expect saved("out", name) == saved("before", name)
    }
  })
}

test "a pin holds its layer's whole group, and no other" with scenarios {
  (pin, places) = each(
    (1, [(2, some(true)), (6, true), (6, none)]),
    (2, [(2, some(true)), (6, true), (6, none)]),
    (3, [(12, none), (16, none), (12, some(true))]),
  )
  with_shots(loose_boxes(false), "--together 1 --pin {pin}", answer => {
    expect answer.places() == places
    expect answer.manifest.layers.map(layer => layer.group) == [1, 1, 3]
  })
}

test "a pin on either layer of a stack holds both" with scenarios {
  shots = row_of(on_glow + [empty, solid_red, empty, empty])
  with_shots(shots, "--stack --pin {each(1, 2)}", answer => {
    expect answer.lines[..3] == [
      "layer-1-add.png: 4x1 at 0,0, mirrored at 0,0, pinned",
      "layer-2-normal.png: 4x1 at 0,0, mirrored at 0,0, pinned, over layer 1",
      "layer-3-normal.png: 1x1 at 5,0, mirrored at 2,0",
    ]
    expect answer.places() == [(0, true), (0, true), (2, none)]
  })
}

test "pins count both layers of a stack" with scenarios {
  with_shots(row_of(on_glow + [empty, solid_red, empty, empty]), "--stack --pin 3", answer => {
    expect answer.places() == [(4, none), (4, none), (5, true)]
    expect run_command("0.png #141e50 1.png #dcc896 --stack --pin 4 -o out").stderr
      == "unflatten: --pin 4 names no layer: there are 3 layers\n"
  })
}

test "a pin on a ring holds its center, which keeps its own group" with scenarios {
  with_shots(shots_of(ring_and_center), "--pin 1 {each("", "--together 3")}", answer => {
    expect answer.lines[..2] == [
      "layer-1-normal.png: 5x5 at 0,0, mirrored at 0,0, pinned",
      "layer-2-normal.png: 1x1 at 2,2, mirrored at 2,2, pinned",
    ]
    expect answer.manifest.layers.map(layer => layer.group) == [1, 2]
  })
}

test "a pin on the center doesn't hold the ring" with scenarios {
  with_shots(shots_of(ring_and_center), "--pin 2", answer => {
    expect answer.places() == [(5, none), (2, true)]
  })
}

test "pins can come in any order, twice, and with leading zeros" with scenarios {
  set_time_limit(120s)
  with_samples(() => {
    expect answer_to("{sample_operands} --pin 3 --pin 01 --pin 3").places()
      == [(172, true), (335, none), (329, true)]
  })
}

test "a pin comes ahead of a tie, however its number is written" with scenarios {
  shots = [
    Shot {
      flat: drawn(4, 1, (x, _) => solid(if x == 0 { 0xffffff } else { 0 })),
      background: "#000000",
    },
    Shot { flat: Picture.filled(4, 1, solid(0xffffff)), background: "#ffffff" },
  ]
  with_shots(shots, "--pin {each("1", "+1", "0000000000000000000000000000001")}", answer => {
    expect answer.lines[0]
      == "layer-1-normal.png: 1x1 at 0,0, mirrored at 0,0, pinned, ties with add"
  })
}

test "a pin with no layer is refused, and nothing is saved" with scenarios {
  set_time_limit(120s)
  with_samples(() => {
    expect_refusal(
      "{sample_operands} --pin 1 --pin 4",
      "--pin 4 names no layer: there are 3 layers",
    )
  })
}

test "so is any pin on bare backgrounds, and one that's too large for an Int" with scenarios {
  huge = "18446744073709551617"
  with_glow(() => {
    bare = "night.png night.png sand.png sand.png"
    expect_refusal("{bare} --pin 1", "--pin 1 names no layer: there are 0 layers")
    expect_refusal(
      "{glow_operands} --pin {huge} --pin 2",
      "--pin {huge} names no layer: there is 1 layer",
    )
  })
}

test "--pin takes a whole number of 1 or more, which is checked before any file is read"
    with scenarios {
  (options, named) = each(
    ("--pin 0", "--pin"),
    ("--pin logo", "--pin"),
    ("--pin 1 --pin 2.5", "--pin"),
    ("--pin 00", "--pin"),
    ("--pin -1", "--pin"),
    ("--pin ++1", "--pin"),
    ("--pin=", "--pin"),
    ("--pin 3 --pin 1", "a.png"),
    ("--pin 02 --pin 2", "a.png"),
    ("--together 3 --pin 00", "--pin"),
    ("--together 1 --pin 1 --stack", "a.png"),
  )
  expect_options_blame(options, named)
}
