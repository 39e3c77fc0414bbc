// The limits, `--blend`, and wrong command lines. The other options are with their subjects.
import server/scenarios { run_command }
import ./harness { expect_command_blames, glow_operands, with_glow }

test "each option takes effect" with scenarios {
  with_glow(() => {
    expect run_command("{glow_operands} -o o1 --blend multiply --blend normal").stdout
      .starts_with("layer-1-normal.png: 2x1 at 0,1, mirrored at 3,1, 2 mismatched")
    expect run_command("{glow_operands} -o o2 -t 100").stdout
      .contains("100 levels: 0 in layers, 10 clear")
    expect run_command("{glow_operands} -o o3 --min-contrast 200").stdout.contains(" 0 unknown")
    expect run_command("{glow_operands} -o o4 --min-contrast 201").stdout.contains(" 10 unknown")
  })
}

test "a wrong command line exits with 2" with scenarios {
  with_glow(() => {
    for extra in ["a.png", "-t 256", "--min-contrast 0", "--blend screen"] {
      expect run_command("{glow_operands} {extra} -o out").exit_code == 2
    }

    expect run_command("a.png night.png -o out").exit_code == 2
    expect run_command(glow_operands).exit_code == 2
  })
}

test "its message names what's wrong" with scenarios {
  (command, named) = each(
    ("-o out -t 256 a.png #000000 b.png #ffffff", "--tolerance"),
    ("-o out --min-contrast 0 a.png #000000 b.png #ffffff", "--min-contrast"),
    ("-o out -t 255 --min-contrast 255 a.png #000000 b.png #ffffff", "a.png"),
    ("-o out --blend screen a.png #000000 b.png #ffffff", "--blend"),
    ("-o out a.png #000000", "copies"),
    ("-o out #000000 a.png b.png #ffffff", "color"),
    ("-o out a.png #12 b.png #ffffff", "#12"),
    ("a.png #000000 b.png #ffffff", "--out"),
  )
  expect_command_blames(command, named)
}
