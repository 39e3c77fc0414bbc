import server/scenarios { CommandResult, run_command, write_file }
import ./crew { recover }
import ./pixel { level }
import ./picture { Picture }
import ./png/handmade { file_of }
import ./scenes {
  default_limits, flattened_over, night, night_and_sand, pictures_of, single_styles,
}

data Operands { files: List<cli.File> }

Operands is cli.Cli { files as "IMAGE" }

// Recovers as the command does. Only a file that's been loaded can be decoded whole, and it stays
// loaded, so this names each such file.
fn recover_and_name_loaded() -> u8 {
  operands = cli.read<Operands>("test") catch e { return cli.report(e) }
  var inputs = open(operands.files) catch _ { return 2 }
  limits = default_limits
  recovery = recover(edit inputs, limits, single_styles) catch _ { return 2 }
  Console.print("{recovery.rendering.counts.recovered} recovered")
  for input in inputs {
    if input.content is :loaded(_) { Console.print("{input.name} was loaded") }
  }

  0
}

table Format | color_type: u8 | channels: Int {
  rgb        | 2              | 3
  rgba       | 6              | 4
}

fn file_in(format: Format, picture: Picture) -> List<u8> {
  var rows = List<u8>()
  for row in picture.pixels.chunks(picture.width) {
    rows.push(0)
    for pixel in row { rows.extend(pixel.le_bytes()[..format.channels]) }
  }

  file_of(picture.width, picture.height, [8, format.color_type, 0], rows)
}

// `files` is both copies and their backgrounds.
fn expect_output(files: [List<u8>], stdout: Str) {
  scenarios.run(recover_and_name_loaded, autostart: false, () => {
    for i, file in files { write_file("{i}.png", file) }
    expect run_command("0.png 1.png 2.png 3.png") == CommandResult { stdout }
  })
}

fn ordinary_files(format: Format) -> List<List<u8>> {
  copies =
    flattened_over(night_and_sand(64, 100), (x, y) => (:normal, rgba(200, i32(x), i32(y), 128)))
  pictures_of(copies).map(own => file_in(format, own))
}

test "ordinary 8-bit RGB and RGBA files are read in bands, and none is decoded whole"
    with scenarios {
  expect_output(ordinary_files(each(Format.all)), "6400 recovered\n")
}

test "a file of another kind is decoded whole, and the rest are still read in bands"
    with scenarios {
  var files = ordinary_files(:rgb)
  files[1] =
    file_of(64, 100, [8, 3, 0], List.filled(65 * 100, u8(0)), palette: night.le_bytes()[..3])
  expect_output(files, "6400 recovered\n1.png was loaded\n")
}
