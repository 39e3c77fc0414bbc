import random
import ./encoder { encode }
import ./handmade { file_of }
import /src/pixel { Pixel, rgb, rgba }
import /src/scenes { SmallSide, noise }

// Reads the file no more than `limit` bytes at a time.
fn streamed(file: [u8], limit: Size = 1000) -> List<Pixel>? {
  var stream = try Stream.open(file.first_items(decoder.head_size))
  var scratch = Scratch(), planes = List<u8>(), pixels = List<Pixel>()
  layout = stream.layout
  for band in 0..layout.band_count() {
    stream.read_band((at, edit buffer) => {
      part = file[at..].first_items(limit)
      buffer[..part.size].copy_from(part)
      part.size
    }, edit scratch, edit planes) catch _ {
      return none
    }

    for y in 0..layout.rows_in(band) {
      (red, green, blue) = (layout.start_of(y, 0), layout.start_of(y, 1), layout.start_of(y, 2))
      for x in 0..layout.width {
        pixels.push(rgb(planes[red + x], planes[green + x], planes[blue + x]))
      }
    }
  }

  pixels
}

fn any_rows(edit rng: random.Rng, width: Int, height: Int) -> List<u8> {
  List
    .filled_by(height, _ => concat([[u8(rng.below(5))], rng.bytes(3 * width).map(b => b % 4)]))
    .flatten()
}

test "the bands hold what the whole decoder reads" (
  seed: u64,
  width: SmallSide,
  more: SmallSide,
  limit: u8,
) {
  var rng = random.new(seed)
  file = file_of(width, 15 + more, [8, 2, 0], any_rows(edit rng, width, 15 + more))
  expect streamed(file, 8 + Int(limit)) == decoder.decode(file).pixels
}

test "matches reach back into earlier bands" {
  var rng = random.new(1)
  file = file_of(2100, 36, [8, 2, 0], any_rows(edit rng, 2100, 3).repeat(12))
  expect Layout(2100, 36).band_count() == 3
  expect streamed(file) == decoder.decode(file).pixels
}

test "a file with opacities is read only if it's opaque" {
  var rng = random.new(1)
  var picture = noise(edit rng, 5, 20, 256)
  expect streamed(encode(picture)) == picture.pixels
  picture.pixels[each(0, 99)] = rgba(1, 2, 3, 254)
  expect streamed(encode(picture)) is none
}

test "a file that's cut short or has a bit flipped is refused" {
  var file = file_of(1, 16, [8, 2, 0], [u8(0); 64])
  expect streamed(file) is not none
  for at in 0..file.size {
    expect streamed(file[..at]) is none
    file[at] ^= 1
    expect streamed(file) is none
    file[at] ^= 1
  }
}

test "odd files with good checksums are left to the whole decoder" {
  expect streamed(file_of(1, 16, [8, 2, 0], [u8(0); 63])) is none
  expect streamed(file_of(1, 16, [8, 2, 0], [u8(0); 65])) is none
  expect streamed(file_of(1, 16, [8, 2, 0], [u8(5); 64])) is none
  expect streamed(file_of(1, 16, [8, 2, 1], [u8(0); 64])) is none
  expect streamed(file_of(1, 16, [8, 2, 0], [u8(0); 64], transparency: [u8(0); 6])) is none
  expect streamed(file_of(200_000_000, 16, [8, 2, 0], [0])) is none
  expect streamed(file_of(16, 200_000_000, [8, 2, 0], [0])) is none
}
