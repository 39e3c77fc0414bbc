// unflatten --out FOLDER COPY BACKGROUND COPY BACKGROUND...
//
// Exits with 2 for a wrong command line or input, and with 3 if the output can't be saved.
import cli
import file_trees
import io
import system
import ./blend { Blend }
import ./crew { recover }
import ./inputs
import ./pins { Pin }
import ./report { File, report }
import ./style { styles_from }
import ./terms { Limits }

// The only thing that's written is the output folder.
claim never uses files except [
  files.read,
  file_trees.save_tree_with,
  file_trees.TreeWriter.add_file,
]

// Recovers a graphic's layers from copies of it that were flattened over different backgrounds.
// Name each copy, a PNG file, and then its background, a PNG file or a color such as '#ffffff'.
data Options {
  operands: Operands,           // a copy, its background, another copy, its background, and so on
  out: cli.File,                // a new folder for the layers, map.png and layers.json
  tolerance: u8 = 2,            // the most levels by which a recovered pixel may miss a copy
  min_contrast: Contrast = 32,  // a pixel is unknown unless its backgrounds differ by this much
  blends: List<Blend>,          // try only this style, and not all three
  stack: Bool,                  // let a piece come out as normal paint over a glow or a shadow
  together: u16?,               // mirror layers as a group if at most this much lies between them
  pins: List<Pin>,              // keep layer N where it is, with its group and what's inside it
}

Options is cli.Cli {
  operands as "IMAGE"
  out as "-o --out FOLDER"
  tolerance as "-t --tolerance LEVELS"
  min_contrast as "--min-contrast LEVELS"
  blends as "--blend"
  together as "--together PIXELS"
  pins as "--pin N"
}

type Operands = List<cli.File>
  where it.size >= 4 and it.size % 2 == 0,
    "needs two or more copies, each followed by its background"

type Contrast = u8 where it >= 1

// The folder appears whole or not at all, and never replaces one that has anything in it.
fn save(folder: Path, files: [File]) {
  options = system.TreeOptions {
    max_total_bytes: Size.largest(),
    max_entries: Size.largest(),
    mode: 0o666,
    allow_empty_target: true,
  }

  file_trees.save_tree_with(folder, options, (edit tree) => {
    for file in files { tree.add_file(file.name, add => add(file.bytes)) }
  })
}

fn complain(exit_code: u8, message: Str) -> u8 {
  io.report(exit_code, "unflatten: {system.unquoted_line(message)}")
}

fn main() -> u8 {
  options = cli.read<Options>("unflatten") catch e { return cli.report(e) }
  blends = Blend.all.filter(blend => options.blends.is_empty() or options.blends.has(blend))
  styles = styles_from(blends, options.stack)
  if options.stack and styles.all(style => style.effect is none) {
    return complain(2, "--stack needs --blend to allow normal, and also add or multiply")
  }

  var opened = inputs.open(options.operands) catch e { return complain(2, e.message) }
  limits = Limits { tolerance: options.tolerance, min_contrast: options.min_contrast }
  recovery = recover(edit opened, limits, styles) catch e { return complain(2, e.message) }
  output = report(recovery.into_rendering(), limits, options.together, options.pins) catch e {
    return complain(2, e.message())
  }

  save(options.out.path(), output.files) catch e {
    return complain(3, "can't save {options.out.text()}: {e}")
  }

  Console.print(output.summary)
  0
}
