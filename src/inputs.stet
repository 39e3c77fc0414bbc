// Reads the copies and backgrounds that the command line names, and checks that they go together.
import cli
import colors
import io
import parallel
import ./picture { Picture }
import ./pixel { Pixel, opacity, rgba }
import ./png/decoder
import ./stack { Pair, Stack }

pub data BadInput { message: Text }

type Source = png(List<u8>) | solid(Pixel)

data Input { name: Text, source: Source }

// The operands are a copy, its background, the next copy, and so on.
pub fn load(operands: [cli.File]) -> Stack fails BadInput {
  require operands.size >= 4, operands.size % 2 == 0

  inputs = operands.map(operand => Input { name: operand.text(), source: read_source(operand) })
  decoded = parallel.map(inputs, input => input.decode())
  for i in 0..inputs.size by 2 {
    if decoded[i] is :solid(_) { fail inputs[i].refusal("is a color, where a copy should be") }
  }

  :picture(Picture { width, height, .. }) = decoded[0] else panic("each copy is a picture")
  var pairs = List<Pair>(), waiting: Picture? = none
  for i, item in take decoded {
    picture = match take item {
      :picture(read) => read
      :solid(color) => Picture.filled(width, height, color)
    }

    if picture.width != width or picture.height != height {
      fail inputs[i].refusal(
        "is {picture.width}x{picture.height}, but {inputs[0].name} is {width}x{height}"
      )
    }

    if picture.pixels.any(pixel => opacity(pixel) < 255) {
      fail inputs[i].refusal("has transparency, but copies and backgrounds have to be opaque")
    }

    match waiting.take() {
      none => waiting = picture
      some(flat) => pairs.push(Pair { flat, background: picture })
    }
  }

  Stack { width, height, pairs }
}

fn read_source(operand: cli.File) -> Source {
  name = operand.text()
  if not name.starts_with("#") {
    return :png(io.read(operand.path()) catch e { fail BadInput { message: "{e.unquoted()}" } })
  }

  color = colors.parse(name) else fail BadInput { message: "{name} isn't a color such as #1a2b3c" }
  :solid(rgba(color.red(), color.green(), color.blue(), color.alpha()))
}

type Decoded = picture(Picture) | solid(Pixel)

fn Input.decode(self) -> Decoded {
  match @source {
    :png(file) => :picture(decoder.decode(file) catch problem { fail @refusal(problem.message) })
    :solid(color) => :solid(color)
  }
}

fn Input.refusal(self, reason: Str) -> BadInput { BadInput { message: "{@name} {reason}" } }
