// `--stack`, which lets a piece come out as normal paint over an effect.
import server/scenarios
import /src/audit { audit, by_piece }
import /src/pixel { rgb, rgba, transparent }
import /src/png/decoder { decode }
import /src/scenes {
  FewPixels, SmallSide, default_limits, night_and_sand, stacked_over, stacked_scene,
}
import /src/style { Coat }
import ./harness {
  answer_to, expect_options_blame, sample_operands, saved, with_copies, with_samples, with_shots,
}
import ./shots { Both, empty, on_glow, on_shadow, row_of, solid_red }

fn painted_in(name: Str) -> List<Int> {
  pixels = decode(saved("out", name)).pixels
  List.filled_by(pixels.size, x => x).filter(x => pixels[x] != transparent)
}

// Solid up to the first radius, and clear from the second.
fn faded(x: Int, y: Int, inner: F64, outer: F64) -> i32 {
  radius = F64((x - 150).pow(2) + (y - 60).pow(2)).sqrt()
  i32((255.0 * (outer - radius) / (outer - inner)).to_int_clamped(0, 255))
}

test "the rules hold with --stack, which loses no pixel, and only changes pieces that gain some" (
  seed: u64,
  width: SmallSide,
  height: SmallSide,
  together: FewPixels,
) with scenarios {
  set_time_limit(120s)
  (copies, limits) = stacked_scene(seed, width, height)
  with_copies(copies, limits, command => {
    singles = answer_to(command, "singles").manifest.layers
    stacks = by_piece(answer_to("{command} --stack --together {together}").manifest.layers)
    audit(copies, limits, together, name => saved("out", name))

    marks = decode(saved("out", "map.png")).pixels
    for spot, before in decode(saved("singles", "map.png")).pixels {
      expect marks[spot] == before or (before, marks[spot]) == (rgb(255, 0, 0), rgb(255, 255, 255))
    }

    for i, before in singles {
      own = stacks[i][0]
      expect own.squared_errors.values()[..3] == before.squared_errors.values()
      if before.mismatched == 0 { expect own.squared_errors == before.squared_errors }
      if stacks[i].size == 1 {
        expect saved("out", own.file) == saved("singles", before.file)
      } else {
        expect own.recovered > before.recovered and stacks[i].any(one => one.blend == before.blend)
      }
    }
  })
}

test "with --stack, a badge keeps its glow or its shadow" with scenarios {
  (badge, effect) = each((on_glow, "add"), (on_shadow, "multiply"))
  with_shots(row_of(badge + [empty, empty]), "--stack", answer => {
    expect answer.lines == [
      "layer-1-{effect}.png: 4x1 at 0,0, mirrored at 2,0",
      "layer-2-normal.png: 4x1 at 0,0, mirrored at 2,0, over layer 1",
      "pixels recovered within 2 levels: 4 in layers, 2 clear",
      "pixels not recovered: 0 unknown, 0 mismatched",
    ]
    expect painted_in("layer-1-{effect}.png") == [0, 1]
    expect painted_in("layer-2-normal.png") == [1, 2, 3]
    expect answer.manifest.layers.map(own => (own.recovered, own.group, own.over))
      == [(4, 1, none), (4, 1, 1)]
  })
}

test "a stack that recovers nothing more isn't listed" with scenarios {
  with_shots(row_of(on_glow + [empty, empty]), "--stack", answer => {
    for layer in answer.manifest.layers {
      expect layer.squared_errors.keys() == ["normal", "add", "multiply", "normal-over-add"]
      expect layer.squared_errors.values()[..3] == [2327, 73_615, 197_031]
      expect layer.squared_errors["normal-over-add"] <= 24
    }
  })
}

test "the glow is lost without --stack, or without add" with scenarios {
  options = each("", "--stack --blend normal --blend multiply")
  with_shots(row_of(on_glow + [empty, empty]), options, answer => {
    expect answer.lines[0] == "layer-1-normal.png: 4x1 at 0,0, mirrored at 2,0, 2 mismatched"
    expect answer.manifest.layers[0].squared_errors.keys().all(name => not name.contains("over"))
  })
}

test "a blemish on a stack is in neither layer, and is counted once" with scenarios {
  with_shots(row_of(on_glow + [(0xc80000, 0x640000), empty]), "--stack", answer => {
    expect answer.lines == [
      "layer-1-add.png: 5x1 at 0,0, mirrored at 1,0",
      "layer-2-normal.png: 5x1 at 0,0, mirrored at 1,0, over layer 1, 1 mismatched",
      "pixels recovered within 2 levels: 4 in layers, 1 clear",
      "pixels not recovered: 0 unknown, 1 mismatched",
    ]
    expect painted_in("layer-1-add.png") == [0, 1] and painted_in("layer-2-normal.png") == [1, 2, 3]
    expect decode(saved("out", "map.png")).pixels[4] == rgb(255, 0, 0)
    expect 5000 <= answer.manifest.layers[1].squared_errors["normal-over-add"] <= 5024
  })
}

test "a glow beside a large, faint panel is kept, with the panel in the normal layer"
    with scenarios {
  panel = List<Both>.filled(98, (0x192253, 0xddc998))
  with_shots(row_of([solid_red, (0x32365b, 0xfae0a1)] + panel), "--stack", answer => {
    expect answer.lines == [
      "layer-1-add.png: 100x1 at 0,0, mirrored at 0,0",
      "layer-2-normal.png: 100x1 at 0,0, mirrored at 0,0, over layer 1",
      "pixels recovered within 2 levels: 100 in layers, 0 clear",
      "pixels not recovered: 0 unknown, 0 mismatched",
    ]
    expect painted_in("layer-1-add.png") == [1]
    expect painted_in("layer-2-normal.png") == List.filled_by(100, x => x).filter(x => x != 1)
    errors = answer.manifest.layers[1].squared_errors
    expect (errors["normal"], errors["normal-over-add"]) == (1001, 0)
  })
}

test "a stack is mirrored as one box" with scenarios {
  (options, xs, groups) = each(("", [4, 4, 2], [1, 1, 3]), ("--together 1", [2, 2, 7], [1, 1, 1]))
  with_shots(row_of(on_glow + [empty, solid_red, empty, empty]), "--stack {options}", answer => {
    expect answer.manifest.layers[2].file == "layer-3-normal.png"
    expect answer.manifest.layers.map(layer => layer.mirrored_x) == xs
    expect answer.manifest.layers.map(layer => layer.group) == groups
  })
}

test "no stack fits the samples' blemish, so --stack changes nothing" with scenarios {
  set_time_limit(120s)
  with_samples(() => {
    before = answer_to(sample_operands, "before")
    expect answer_to("{sample_operands} --stack") == before
    for name in before.manifest.layers.map(layer => layer.file) + ["map.png", "layers.json"] {
      expect saved("out", name) == saved("before", name)
    }
  })
}

test "a soft disc comes back whole, over a glow that clips or over a blue shadow" with scenarios {
  set_time_limit(120s)
  is_glow = each(true, false)
  copies = stacked_over(night_and_sand(300, 120), (x, y) => {
    (strong, upper) = (faded(x, y, 20.0, 58.0), rgba(200, 0, 0, faded(x, y, 26.0, 34.0)))
    if is_glow {
      (:add, Coat { lower: rgba(255, 200, 90, strong), upper })
    } else {
      (:multiply, Coat { lower: rgba(40, 90, 220, strong), upper })
    }
  })

  with_copies(copies, default_limits, command => {
    layers = answer_to("{command} --stack").manifest.layers
    expect layers.map(layer => (layer.blend, layer.over, layer.mismatched))
      == [(if is_glow { "add" } else { "multiply" }, none, 0), ("normal", 1, 0)]
  })
}

test "--stack is refused before any file is read, unless --blend allows a stack" with scenarios {
  (options, named) = each(
    ("--stack --blend normal", "--stack"),
    ("--stack --blend add --blend multiply", "--stack"),
    ("--blend normal --blend normal --stack", "--stack"),
    ("--stack", "a.png"),
    ("--stack --blend multiply --blend normal --together 3", "a.png"),
  )
  expect_options_blame(options, named)
}
