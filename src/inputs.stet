// Reads the copies and backgrounds that the command line names, and checks that they go together.
import cli
import colors
import io
import parallel
import ./picture { Picture, Side }
import ./pixel { Pixel, opacity, rgba }
import ./png/decoder
import ./stack { Pair, Stack }

pub data BadInput { message: Text }

type Source = png(List<u8>) | solid(Pixel)
type Decoded = picture(Picture) | solid(Pixel)

data Input { name: Text, source: Source }

// The operands are a copy, its background, the next copy, and so on.
pub fn load(operands: [cli.File]) -> Stack fails BadInput {
  require operands.size >= 4, operands.size % 2 == 0

  inputs = operands.map(operand => Input { name: operand.text(), source: read_source(operand) })
  decoded = parallel.map(inputs, input => input.decode())
  for i in 0..inputs.size by 2 {
    if decoded[i] is :solid(_) { fail inputs[i].refusal("is a color, where a copy should be") }
  }

  :picture(Picture { width, height, .. }) = decoded[0] else panic("each copy is a picture")
  var pictures = List<Picture>()
  for i, item in take decoded { pictures.push(inputs[i].canvas(item, width, height)) }

  pairs = List.filled_by(inputs.size / 2, _ => {
    flat = pictures.remove(0)
    Pair { flat, background: pictures.remove(0) }
  })

  // allow(slow-guard): it runs once, and only compares each picture's sides.
  Stack { width, height, pairs }
}

fn read_source(operand: cli.File) -> Source {
  name = operand.text()
  if not name.starts_with("#") {
    return :png(io.read(operand.path()) catch e { fail BadInput { message: "{e.unquoted()}" } })
  }

  color = colors.parse(name) else fail BadInput { message: "{name} isn't a color such as #1a2b3c" }
  :solid(rgba(color.red(), color.green(), color.blue(), color.alpha()))
}

fn Input.decode(self) -> Decoded {
  match @source {
    :png(file) => :picture(decoder.decode(file) catch problem { fail @refusal(problem.message) })
    :solid(color) => :solid(color)
  }
}

// The input as an opaque picture of the first copy's size.
fn Input.canvas(self, take decoded: Decoded, width: Side, height: Side) -> Picture {
  picture = match take decoded {
    :picture(read) => read
    :solid(color) => Picture.filled(width, height, color)
  }

  if picture.width != width or picture.height != height {
    fail @refusal("is {picture.width}x{picture.height}, but the first copy is {width}x{height}")
  }

  if picture.pixels.any(pixel => opacity(pixel) < 255) {
    fail @refusal("has transparency, but copies and backgrounds have to be opaque")
  }

  picture
}

fn Input.refusal(self, reason: Str) -> BadInput { BadInput { message: "{@name} {reason}" } }
