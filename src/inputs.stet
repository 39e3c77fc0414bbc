// Opens the copies and backgrounds that the command line names, and checks that they go together.
import cli
import colors
import io
import parallel
import ./band { Layout }
import ./jobs { Source }
import ./picture { Side }
import ./pixel { Pixel, opacity, rgba }
import ./png/chunks
import ./png/decoder { head_size }
import ./png/stream { Stream }

pub data BadInput { message: Text }

type Content = open(io.File, head: List<u8>) | loaded(List<u8>) | solid(Pixel)

pub type Input { name: Text, content: Content }

// Any further files are read whole, so that no number of them runs into the system's limit.
const most_open_files = 64

// The operands are a copy, its background, the next copy, and so on.
pub fn open(operands: [cli.File]) -> List<Input> fails BadInput {
  List.filled_by(operands.size, i => {
    name = operands[i].text()
    content = if name.starts_with("#") {
      parse_color(name)
    } else {
      open_file(operands[i].path(), i < most_open_files) catch e { fail unreadable(e) }
    }

    Input { name, content }
  })
}

fn parse_color(name: Str) -> Content {
  color = colors.parse(name) else fail BadInput { message: "{name} isn't a color such as #1a2b3c" }
  :solid(rgba(color.red(), color.green(), color.blue(), color.alpha()))
}

// A pipe is read whole, since it couldn't be read a second time.
fn open_file(path: Path, may_stay_open: Bool) -> Content {
  file = io.open(path)
  if may_stay_open and file.stat().kind is :file and file.read_exact(0, head_size) is some(head) {
    return :open(file, head)
  }

  :loaded(file.read_all())
}

fn unreadable(problem: io.Error) -> BadInput { BadInput { message: "{problem.unquoted()}" } }

// Fills as much of the buffer as the file has from `at` on, and returns how much that was.
pub fn Input.read_at(self, at: Size, edit buffer: [u8]) -> Int fails io.Error {
  match @content {
    :open(file, _) => file.read_at(at, edit buffer)
    :loaded(bytes) => {
      if at > bytes.size { return 0 }
      part = bytes[at..].first_items(buffer.size)
      buffer[..part.size].copy_from(part)
      part.size
    }
    :solid(_) => panic("only files are read")
  }
}

// Makes a source of each input. Any file that isn't streamed is decoded here, whole.
pub fn sources(edit inputs: [Input], may_stream: Bool) -> (Layout, List<Source>) fails BadInput {
  var streams = inputs.map(input => if may_stream { Stream.open(try input.head()) } else { none })
  for i, edit input in inputs {
    if streams[i] is none and input.content is :open(file, _) {
      input.content = :loaded(file.read_all() catch e { fail unreadable(e) })
    }
  }

  // A small file can hold a huge picture, so none is decoded until they're known to go together.
  layout = check_headers(inputs)
  whole = List.filled_by(
    inputs.size,
    i => (inputs[i].name[..], if streams[i] is none { inputs[i].bytes() } else { none }),
  )
  var pictures = parallel.map(whole, ((name, file)) => file.map(bytes => {
    decoder.decode(bytes) catch problem { fail refusal(name, problem.message) }
  }))

  all = List<Source>.filled_by(inputs.size, i => {
    if inputs[i].content is :solid(color) { return :solid(color) }

    // A stream checks that each band is opaque as it reads it.
    if streams[i].take() is some(stream) { return :stream(stream) }
    picture = pictures[i].take() else panic("a file is either streamed or decoded")
    if picture.pixels.any(pixel => opacity(pixel) < 255) {
      fail refusal(inputs[i].name, not_opaque)
    }

    :picture(picture)
  })

  (layout, all)
}

// Checks that each file is a still and declares the first copy's size, and that each color is an
// opaque background.
fn check_headers(inputs: [Input]) -> Layout fails BadInput {
  (width, height) = inputs[0].read_sides()
  for i, input in inputs {
    if i % 2 == 1 and input.content is :solid(color) {
      if opacity(color) < 255 { fail refusal(input.name, not_opaque) }
      continue
    }

    own = input.read_sides()
    if input.is_animated() { fail refusal(input.name, not_still) }
    if own != (width, height) {
      fail refusal(input.name, "is {own.0}x{own.1}, but the first copy is {width}x{height}")
    }
  }

  Layout(width, height)
}

fn Input.read_sides(self) -> (Side, Side) fails BadInput {
  head = @head() else fail refusal(@name, "is a color, where a copy should be")
  decoder.read_sides(head) catch problem { fail refusal(@name, problem.message) }
}

fn Input.is_animated(self) -> Bool fails BadInput {
  chunks.is_animated((at, edit buffer) => @read_at(at, edit buffer)) catch e { fail unreadable(e) }
}

// The file's first bytes, or none for a color.
fn Input.head(self) -> [u8]? {
  match @content {
    :open(_, head) => head[..]
    :loaded(bytes) => bytes.first_items(head_size)
    :solid(_) => none
  }
}

fn Input.bytes(self) -> [u8]? {
  if @content is :loaded(bytes) { bytes[..] } else { none }
}

const not_opaque = "has transparency, but copies and backgrounds have to be opaque"
const not_still = "is animated, but copies and backgrounds have to be still"

fn refusal(name: Str, reason: Str) -> BadInput { BadInput { message: "{name} {reason}" } }
