import ./pixel { rgb, rgba, transparent }
import ./png/decoder { decode }
import ./plain/recovery { recover }
import ./plain/rendering { render }
import ./scenes { flattened_over, night_and_sand }

// One pixel with each mark: recovered, mismatched, clear and unknown.
fn small_report() -> Report {
  var stack = flattened_over(night_and_sand(4, 1), (x, _) => {
    (:normal, if x < 2 { rgb(200, 10, 10) } else { transparent })
  })

  stack.pairs[0].flat.pixels[1] = rgb(200, 20, 10)
  stack.pairs[1].background.pixels[3] = stack.pairs[0].background.pixels[3]
  limits = Limits { tolerance: 1, min_contrast: 32 }
  report(render(4, 1, recover(stack, limits, [:normal])), limits)
}

test "the pictures show what was recovered, and what wasn't" {
  files = small_report().files
  expect files.map(file => file.name) == ["layer-1-normal.png", "map.png", "layers.json"]
  expect decode(files[0].bytes).pixels == [rgb(200, 10, 10), rgba(0, 0, 0, 0)]
  expect decode(files[1].bytes).pixels
    == [rgb(255, 255, 255), rgb(255, 0, 0), rgb(0, 0, 0), rgb(0, 128, 255)]
}

test "the manifest states the limits, the counts and each layer's place" {
  expect small_report().files[2].bytes.utf8_lossy().words().list().join("")
    == `{"width":4,"height":1,"tolerance":1,"min_contrast":32,`
      + `"pixels":{"clear":1,"recovered":1,"unknown":1,"mismatched":1},`
      + `"layers":[{"file":"layer-1-normal.png","blend":"normal","x":0,"y":0,"mirrored_x":2,`
      + `"width":2,"height":1,"recovered":1,"mismatched":1,"squared_errors":{"normal":50}}]}`
}

test "the summary says the same" {
  expect small_report().summary == """
    layer-1-normal.png: 2x1 at 0,0, mirrored at 2,0, 1 mismatched
    pixels recovered within 1 level: 1 in layers, 1 clear
    pixels not recovered: 1 unknown, 1 mismatched
    """
}
