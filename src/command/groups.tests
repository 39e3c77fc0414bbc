// `--together`, which mirrors layers that are near each other as a group.
import server/scenarios
import /src/audit { Entry, audit }
import /src/scenes { FewPixels, SmallSide, any_scene }
import ./harness { answer_to, expect_options_blame, saved, with_copies, with_shots }
import ./shots { loose_boxes, ring_and_center, shots_of, two_buttons, word_and_period }

test "the rules hold with --together, which changes nothing but groups and mirrored positions" (
  seed: u64,
  width: SmallSide,
  height: SmallSide,
  together: FewPixels,
) with scenarios {
  set_time_limit(120s)
  (copies, limits) = any_scene(seed, width, height)
  with_copies(copies, limits, command => {
    apart = answer_to(command, "apart").manifest.layers
    grouped = answer_to("{command} --together {together}").manifest.layers
    audit(copies, limits, together, name => saved("out", name))

    expect saved("out", "map.png") == saved("apart", "map.png")
    for i, own in apart {
      expect own == Entry { ..grouped[i], group: own.group, mirrored_x: own.mirrored_x }
      expect saved("out", own.file) == saved("apart", own.file)
    }
  })
}

test "boxes that are near enough are mirrored together" with scenarios {
  (options, xs, groups) = each(
    ("", [15, 12, 6], [1, 2, 3]),
    ("--together 0", [15, 12, 6], [1, 2, 3]),
    ("--together 1", [12, 16, 6], [1, 1, 3]),
    ("--together 3", [12, 16, 6], [1, 1, 3]),
    ("--together 4", [6, 10, 16], [1, 1, 1]),
  )
  with_shots(loose_boxes(false), options, answer => {
    expect answer.manifest.layers.map(layer => layer.mirrored_x) == xs
    expect answer.manifest.layers.map(layer => layer.group) == groups
    for i, x in xs { expect answer.lines[i].ends_with(", mirrored at {x},2") }
  })
}

test "a lone frame doesn't capture what's inside it" with scenarios {
  with_shots(loose_boxes(true), "--together 1", answer => {
    expect answer.lines[0] == "layer-1-normal.png: 20x7 at 0,0, mirrored at 0,0"
    expect answer.manifest.layers.map(layer => layer.mirrored_x) == [0, 12, 16, 6]
    expect answer.manifest.layers.map(layer => layer.group) == [1, 2, 2, 4]
  })
}

test "a grouped piece brings along what's inside its box, and a lone one doesn't" with scenarios {
  (drawing, options, xs, groups) = each(
    (two_buttons, "--together 1", [0, 6, 2][..], [1, 1, 1][..]),
    (two_buttons, "", [6, 0, 8][..], [1, 2, 3][..]),
    (word_and_period, "--together 1", [5, 7, 11][..], [1, 1, 1][..]),
    (ring_and_center, "--together 3", [5, 7][..], [1, 2][..]),
  )
  with_shots(shots_of(drawing), options, answer => {
    expect answer.manifest.layers.map(layer => layer.mirrored_x) == xs
    expect answer.manifest.layers.map(layer => layer.group) == groups
  })
}

test "--together takes a whole number from 0 to 65535" with scenarios {
  (options, named) = each(
    ("--together wide", "--together"),
    ("--together 65536", "--together"),
    ("--together 2.5", "--together"),
    ("--together -1", "--together"),
    ("--together 0", "a.png"),
    ("--together 65535", "a.png"),
  )
  expect_options_blame(options, named)
}
