// Helpers that run the real main on a simulated machine, and read what it printed and saved.
import json
import server/scenarios { CommandResult, read_file, read_file_bytes, run_command, write_file }
import /src/audit { Manifest }
import /src/main
import /src/pixel { rgba, transparent }
import /src/plain/copies { Copies }
import /src/png/encoder { encode }
import /src/scenes { flattened_over, night_and_sand, pictures_of }
import /src/terms { Limits }
import ./shots { Shot }

// Gives `scene` a simulated machine that has these files, on which `run_command` runs the real
// main.
pub fn with_files(files: [(Text, List<u8>)], scene: fn()) {
  scenarios.run(
    main.main,
    autostart: false,
    files: files.map(((name, bytes)) => (name[..], bytes[..])),
    scene,
  )
}

// Names them 0.png, 1.png and so on.
pub fn numbered(files: [List<u8>]) -> List<(Text, List<u8>)> {
  List.filled_by(files.size, i => ("{i}.png", files[i]))
}

pub const glow_operands = "a.png night.png b.png sand.png"

// The files of `glow_operands` show a glow that's two pixels wide, on a canvas of five by two.
pub fn with_glow(scene: fn()) {
  pictures = pictures_of(flattened_over(night_and_sand(5, 2), (x, y) => {
    (:add, if x < 2 and y == 1 { rgba(255, 102, 0, 100) } else { transparent })
  }))

  names = glow_operands.words().list()
  with_files(List.filled_by(names.size, i => ("{names[i]}", encode(pictures[i]))), scene)
}

const samples = embed "../../samples/"
pub const sample_operands = "on-night.png night.png on-sand.png sand.png"

// The files of `sample_operands` are those in samples/.
pub fn with_samples(scene: fn()) {
  with_files(samples.map(((name, bytes)) => ("{name}", copy bytes[..])), scene)
}

// Writes the copies' files, and gives `scene` a command line that lacks only its output folder.
pub fn with_copies(copies: Copies, limits: Limits, scene: fn(Str)) {
  files = numbered(pictures_of(copies).map(picture => encode(picture)))
  operands = files.map(((name, _)) => name).join(" ")
  options = "-t {limits.tolerance} --min-contrast {limits.min_contrast}"
  with_files(files, () => scene("{operands} {options}"))
}

// Runs the command on these shots, and gives `check` its answer, which is saved in out/.
pub fn with_shots(shots: [Shot], options: Str, check: fn(Answer)) {
  operands = List.filled_by(shots.size, i => "{i}.png {shots[i].background}")
  with_files(numbered(shots.map(shot => encode(shot.flat))), () => {
    check(answer_to("{operands.join(" ")} {options}"))
  })
}

// What a run printed, a line at a time, and its layers.json.
pub data Answer { lines: List<Text>, manifest: Manifest }

// Expects the command to succeed.
pub fn answer_to(command: Str, folder: Str = "out") -> Answer {
  ended = run_command("{command} -o {folder}")
  expect ended.exit_code == 0
  Answer {
    lines: ended.stdout.lines().map(line => "{line}"),
    manifest: json.decode<Manifest>(read_file("{folder}/layers.json") else panic("it's missing")),
  }
}

pub fn saved(folder: Str, name: Str) -> List<u8> {
  read_file_bytes("{folder}/{name}") else panic("a file is missing")
}

// Expects exit code 2, just this message, and nothing saved.
pub fn expect_refusal(operands: Str, message: Str) {
  expect run_command("{operands} -o out")
    == CommandResult { exit_code: 2, stderr: "unflatten: {message}\n" }
  expect read_file("out/layers.json") is none
}

// Expects exit code 2, and a message whose first line has `named`. The files a.png and b.png either
// aren't pictures or are missing, so a.png is blamed if nothing else is wrong.
pub fn expect_command_blames(command: Str, named: Str, has_files: Bool = true) {
  with_files([], () => {
    if has_files {
      for name in ["a.png", "b.png"] { write_file(name, "not a picture\n") }
    }

    ended = run_command(command)
    expect ended.exit_code == 2 and ended.stdout == ""
    expect ended.stderr.lines()[0].contains(named)
  })
}

// Options are checked before any file is read, so it mustn't matter whether the files are there.
pub fn expect_options_blame(options: Str, named: Str) {
  expect_command_blames("-o out {options} a.png #000000 b.png #ffffff", named, each(false, true))
}
