// Opens the copies and backgrounds that the command line names, and checks that they go together.
import cli
import colors
import io
import parallel
import ./band { Layout }
import ./jobs { Source }
import ./picture { Side }
import ./pixel { Pixel, opacity, rgba }
import ./png/decoder
import ./png/stream { Stream, head_size }

pub data BadInput { message: Text }

type Content = open(io.File, head: List<u8>) | loaded(List<u8>) | solid(Pixel)

pub type Input { name: Text, content: Content }

// Any further files are read whole, so that no number of them runs into the system's limit.
const most_open_files = 64

// The operands are a copy, its background, the next copy, and so on.
pub fn open(operands: [cli.File]) -> List<Input> fails BadInput {
  List.filled_by(operands.size, i => {
    name = operands[i].text()
    content = if name.starts_with("#") {
      parse_color(name)
    } else {
      open_file(operands[i].path(), i < most_open_files) catch e { fail unreadable(e) }
    }

    Input { name, content }
  })
}

fn parse_color(name: Str) -> Content {
  color = colors.parse(name) else fail BadInput { message: "{name} isn't a color such as #1a2b3c" }
  :solid(rgba(color.red(), color.green(), color.blue(), color.alpha()))
}

// A pipe is read whole, since it couldn't be read a second time.
fn open_file(path: Path, may_stay_open: Bool) -> Content {
  file = io.open(path)
  if may_stay_open and file.stat().kind is :file and file.read_exact(0, head_size) is some(head) {
    return :open(file, head)
  }

  :loaded(file.read_all())
}

fn unreadable(problem: io.Error) -> BadInput { BadInput { message: "{problem.unquoted()}" } }

// Fills as much of the buffer as the file has from `at` on, and returns how much that was.
pub fn Input.read_at(self, at: Size, edit buffer: [u8]) -> Int fails io.Error {
  match @content {
    :open(file, _) => file.read_at(at, edit buffer)
    :loaded(bytes) => {
      part = bytes[at..].first_items(buffer.size)
      buffer[..part.size].copy_from(part)
      part.size
    }
    :solid(_) => panic("only files are read")
  }
}

// Makes a source of each input. Any file that isn't streamed is decoded here, whole.
pub fn sources(edit inputs: [Input], may_stream: Bool) -> (Layout, List<Source>) fails BadInput {
  var streams = inputs.map(input => if may_stream { input.stream() } else { none })
  for i, edit input in inputs {
    if streams[i] is none and input.content is :open(file, _) {
      input.content = :loaded(file.read_all() catch e { fail unreadable(e) })
    }
  }

  whole = List.filled_by(
    inputs.size,
    i => (inputs[i].name[..], if streams[i] is none { inputs[i].bytes() } else { none }),
  )
  var pictures = parallel.map(whole, ((name, file)) => file.map(bytes => {
    decoder.decode(bytes) catch problem { fail refusal(name, problem.message) }
  }))

  all = List<Source>.filled_by(inputs.size, i => {
    if inputs[i].content is :solid(color) {
      if i % 2 == 0 {
        fail refusal(inputs[i].name, "is a color, where a copy should be")
      }

      return :solid(color)
    }

    if streams[i].take() is some(stream) { return :stream(stream) }
    :picture(pictures[i].take() else panic("a file is either streamed or decoded"))
  })

  (width, height) = sides_of(all[0]) else panic("each copy is a picture")
  for i, source in all { check_canvas(inputs[i].name, source, width, height) }
  (Layout(width, height), all)
}

fn Input.stream(self) -> Stream? {
  match @content {
    :open(_, head) => Stream.open(head)
    :loaded(bytes) => Stream.open(bytes)
    :solid(_) => none
  }
}

fn Input.bytes(self) -> [u8]? {
  if @content is :loaded(bytes) { bytes[..] } else { none }
}

fn sides_of(source: Source) -> (Side, Side)? {
  match source {
    :stream(stream) => (stream.layout.width, stream.layout.height)
    :picture(picture) => (picture.width, picture.height)
    :solid(_) => none
  }
}

// Checks that the source is opaque, and of the first copy's size.
fn check_canvas(name: Str, source: Source, width: Side, height: Side) {
  if sides_of(source) is some(own) and own != (width, height) {
    fail refusal(name, "is {own.0}x{own.1}, but the first copy is {width}x{height}")
  }

  has_transparency = match source {
    :stream(_) => false  // It checks each band as it reads it.
    :picture(picture) => picture.pixels.any(pixel => opacity(pixel) < 255)
    :solid(color) => opacity(color) < 255
  }

  if has_transparency {
    fail refusal(name, "has transparency, but copies and backgrounds have to be opaque")
  }
}

fn refusal(name: Str, reason: Str) -> BadInput { BadInput { message: "{name} {reason}" } }
