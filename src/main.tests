// The command's main job, run on a simulated machine. src/command has a file of such tests for each
// other subject, and their shared helpers, which are in harness.tests and shots.tests.
import crc
import server/scenarios { CommandResult, read_file_bytes, run_command }
import ./audit { audit }
import ./picture { Picture }
import ./pixel { rgba }
import ./png/decoder { decode }
import ./scenes { SceneHeight, SceneWidth, any_scene }
import ./command/harness {
  answer_to, glow_operands, sample_operands, saved, with_copies, with_glow, with_samples,
  with_shots,
}
import ./command/shots { shots_of }

test "a glow is recovered, whether its backgrounds are files or colors" with scenarios {
  operands = each(glow_operands, "a.png #141e50 b.png #DCC896", "{glow_operands} a.png night.png")
  with_glow(() => {
    stdout = """
      layer-1-add.png: 2x1 at 0,1, mirrored at 3,1
      pixels recovered within 2 levels: 2 in layers, 8 clear
      pixels not recovered: 0 unknown, 0 mismatched

      """
    expect run_command("{operands} -o out") == CommandResult { stdout }
    file = read_file_bytes("out/layer-1-add.png") else panic("the layer is missing")
    expect decode(file) == Picture.filled(2, 1, rgba(255, 102, 0, 100))
  })
}

fn expect_rules_kept(seed: u64, width: Int, height: Int) {
  (copies, limits) = any_scene(seed, width, height)
  with_copies(copies, limits, command => {
    expect run_command("{command} -o out").exit_code == 0
    audit(copies, limits, none, name => saved("out", name))
  })
}

test "the saved files keep the rules" (seed: u64, width: SceneWidth, height: SceneHeight)
    with scenarios {
  set_time_limit(120s)
  expect_rules_kept(seed, width, height)
}

test "so they do when the files are read in several bands of 16 rows" with scenarios {
  set_time_limit(120s)
  expect_rules_kept(u64(each(0..4)), 450, 50)
}

test "the samples' summary, map and layers.json stay as they are" with scenarios {
  set_time_limit(120s)
  with_samples(() => {
    expect answer_to(sample_operands).lines == [
      "layer-1-add.png: 127x127 at 172,9, mirrored at 181,9",
      "layer-2-normal.png: 119x119 at 26,19, mirrored at 335,19, 24 mismatched",
      "layer-3-multiply.png: 133x85 at 329,30, mirrored at 18,30",
      "pixels recovered within 2 levels: 33635 in layers, 37381 clear",
      "pixels not recovered: 5760 unknown, 24 mismatched",
    ]
    expect ["map.png", "layers.json"].map(name => crc.crc32(0, saved("out", name)))
      == [0x5c18_e62b, 0xdaf0_b8d6]
  })
}

test "layer numbers are padded with zeros" with scenarios {
  with_shots(shots_of("#.#.#.#.#.#.#.#.#.#"), "", answer => {
    expect answer.manifest.layers.size == 10
    expect answer.lines[0] == "layer-01-normal.png: 1x1 at 0,0, mirrored at 18,0"
    expect answer.lines[9] == "layer-10-normal.png: 1x1 at 18,0, mirrored at 0,0"
  })
}
