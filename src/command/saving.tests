// The output folder appears whole or not at all, and replaces nothing.
import server/scenarios {
  check_all_or_nothing, check_concurrent, read_file, read_file_bytes, run_command, write_file,
}
import ./harness { glow_operands, with_glow }

test "nothing is overwritten" with scenarios {
  with_glow(() => {
    write_file("out/map.png", "mine")
    before = read_file_bytes("a.png")
    expect run_command("{glow_operands} -o out").exit_code == 3
    expect run_command("{glow_operands} -o a.png").exit_code == 3
    expect read_file("out/map.png") == "mine" and read_file_bytes("a.png") == before
  })
}

test "whatever fails, the folder appears whole or not at all" with scenarios {
  with_glow(() => check_all_or_nothing("{glow_operands} -o out"))
}

test "two runs with one output folder don't mix their files" with scenarios {
  with_glow(() => {
    check_concurrent("{glow_operands} -o out", "{glow_operands} -o out --blend normal", busy: [
      "busy",
    ])
  })
}
