// Which single style a piece gets, with what errors, and with which ties.
import server/scenarios
import /src/blend { Blend }
import /src/picture { Picture }
import /src/pixel { rgb }
import /src/scenes { SmallSide, any_scene, clean_scene }
import ./harness { answer_to, sample_operands, with_copies, with_samples, with_shots }
import ./shots { Shot, dot }

fn errors_from(command: Str, folder: Str) -> List<Map<Text, Int>> {
  answer_to(command, folder).manifest.layers.map(layer => layer.squared_errors)
}

fn white_glow() -> List<Shot> { [dot(0x808080, "#000000"), dot(0xffffff, "#ffffff")] }

test "every style is tried, and has the error that it gets when it's tried alone" (
  seed: u64,
  width: SmallSide,
  height: SmallSide,
) with scenarios {
  set_time_limit(120s)
  (copies, limits) = any_scene(seed, width, height)
  with_copies(copies, limits, command => {
    together = errors_from(command, "out")
    for style in ["normal", "add", "multiply"] {
      expect errors_from("{command} --blend {style}", style)
        == together.map(errors => Map<Text, Int>.of_pairs([(style, errors[style])]))
    }
  })
}

test "a black shadow with a gray speck, over three light backgrounds, is normal" with scenarios {
  var shots = [dot(0x666666, "#ffffff"), dot(0x605a4d, "#f0e0c0"), dot(0x4d535a, "#c0d0e0")]
  for edit shot in shots {
    shot.flat = Picture.filled(40, 40, shot.flat.pixels[0])
    shot.flat.pixels[20 * 40 + 20] = rgb(32, 32, 32)
  }

  with_shots(shots, "", answer => {
    expect answer.lines[0] == "layer-1-normal.png: 40x40 at 0,0, mirrored at 0,0"
    layer = answer.manifest.layers[0]
    expect layer.squared_errors["normal"] == 0 and layer.recovered == 1600
  })
}

test "paint that least squares misses by a level is recovered exactly" with scenarios {
  (on_night, on_sand, style) =
    each((u32(0x628468), u32(0x8ea977), "normal"), (u32(0x0d0f31), u32(0x93635d), "multiply"))
  with_shots([dot(on_night, "#141e50"), dot(on_sand, "#dcc896")], "-t 0", answer => {
    expect answer.lines[0] == "layer-1-{style}.png: 1x1 at 0,0, mirrored at 0,0"
    expect answer.manifest.layers[0].squared_errors[style] == 0
  })
}

test "clean pieces have no error in their own style, and are recovered in full" (
  seed: u64,
  blend: Blend,
  width: SmallSide,
  height: SmallSide,
) with scenarios {
  set_time_limit(120s)
  (copies, limits) = clean_scene(seed, blend, width, height)
  with_copies(copies, limits, command => {
    for layer in answer_to(command).manifest.layers {
      expect layer.squared_errors[blend.name] == 0 and layer.mismatched == 0
    }
  })
}

test "with no tolerance, the samples only lose the pixels that have no exact paint" with scenarios {
  set_time_limit(120s)
  with_samples(() => {
    layers = answer_to("{sample_operands} -t 0").manifest.layers
    expect layers.map(layer => (layer.blend, layer.mismatched))
      == [("add", 0), ("normal", 643), ("multiply", 0)]
    expect layers[2].squared_errors["multiply"] == 0
  })
}

test "a white glow over black and white is normal, and ties with add" with scenarios {
  with_shots(white_glow(), "", answer => {
    expect answer.lines[0] == "layer-1-normal.png: 1x1 at 0,0, mirrored at 0,0, ties with add"
    expect answer.manifest.layers[0].ties == ["add"]
  })
}

test "naming the style settles that, and so does a copy over gray" with scenarios {
  (shots, options) =
    each((white_glow(), "--blend add"), (white_glow() + [dot(0xc0c0c0, "#404040")], ""))
  with_shots(shots, options, answer => {
    expect answer.lines[0] == "layer-1-add.png: 1x1 at 0,0, mirrored at 0,0"
    expect answer.manifest.layers[0].ties.is_empty()
  })
}

test "a black shadow is normal, and ties with multiply" with scenarios {
  with_shots([dot(0x000000, "#000000"), dot(0x7f7f7f, "#ffffff")], "", answer => {
    expect answer.lines[0] == "layer-1-normal.png: 1x1 at 0,0, mirrored at 0,0, ties with multiply"
  })
}
