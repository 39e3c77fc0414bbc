// Which copies and backgrounds are read, and what is said of those that are refused.
import random
import server/scenarios { run_command, write_file }
import /src/picture { Picture }
import /src/pixel { rgb, rgba, transparent }
import /src/png/encoder { encode }
import /src/png/handmade { be_words, file_of, with_chunks, with_second_frame }
import /src/scenes { SceneHeight, SceneWidth }
import ./harness {
  answer_to, expect_refusal, glow_operands, numbered, saved, with_files, with_glow,
}

// Of these depths, color types and interlacings, only the first two can be read in bands.
const formats: [[u8; 3]; 5] = [[8, 2, 0], [8, 6, 0], [8, 2, 1], [16, 2, 0], [1, 0, 0]]

const is_animated = "is animated, but copies and backgrounds have to be still"

// A white column in any format. With 16 rows, the first two formats are read in bands.
fn white_column(edit rng: random.Rng, height: Int) -> List<u8> {
  choice = rng.below(formats.size + 1)
  (format, pixel_size) = (formats.get(choice) else [8, 3, 0], [3, 4, 3, 6, 1, 1][choice])
  rows = concat([[0], List.filled(pixel_size, u8(255))]).repeat(height)
  file_of(
    1,
    height,
    format,
    rows,
    palette: List.filled(if format[1] == 3 { 768 } else { 0 }, u8(255)),
  )
}

// Chunks of up to 70 KB, full of what looks like the start of other chunks.
fn any_notes(edit rng: random.Rng) -> List<(Text, List<u8>)> {
  List.filled_by(rng.below(6), _ => {
    lookalike = concat([be_words([8]), ["acTL", "IDAT", "IEND"][rng.below(3)]])
    size = [0, rng.below(20), rng.between(4040, 4100), rng.below(70_000)][rng.below(4)]
    ("teXt", copy lookalike.repeat(size / 8 + 1)[..size])
  })
}

test "inputs that can't be used are named" with scenarios {
  with_glow(() => {
    write_file("notes", "not a picture")
    write_file("tall.png", encode(Picture.filled(2, 5, rgb(0, 0, 0))))
    write_file("glass.png", encode(Picture.filled(5, 2, rgba(0, 0, 0, 254))))
    expect_refusal("{glow_operands} gone.png #000", "gone.png: no such file or folder")
    expect_refusal("{glow_operands} notes #000", "notes isn't a PNG file")
    expect_refusal("{glow_operands} a.png tall.png", "tall.png is 2x5, but the first copy is 5x2")
    expect_refusal("{glow_operands} a.png #12", "#12 isn't a color such as #1a2b3c")
    expect_refusal("#000 a.png {glow_operands}", "#000 is a color, where a copy should be")
    expect_refusal(
      "{glow_operands} glass.png #000",
      "glass.png has transparency, but copies and backgrounds have to be opaque",
    )
  })
}

// The file has no pixels, so if they were decoded first, they're what would be blamed.
test "a huge picture of the wrong size is refused without being decoded" with scenarios {
  with_glow(() => {
    write_file("huge.png", file_of(24_000, 24_000, [1, 0, 0], []))
    expect_refusal(
      "{glow_operands} a.png huge.png",
      "huge.png is 24000x24000, but the first copy is 5x2",
    )
  })
}

type Misfit = wider | taller | color_for_copy | glassy_color | not_png | bad_header | bad_checksum
type PairCount = Int where 2 <= it <= 4

// No file has any pixels, so decoding one of them would give another message.
test "whatever the names and headers show is refused before any file is decoded" (
  misfit: Misfit,
  pairs: PairCount,
  width: SceneWidth,
  height: SceneHeight,
  seed: u64,
) with scenarios {
  var rng = random.new(seed)
  var files = List.filled_by(2 * pairs, _ => file_of(width, height, formats[rng.below(5)], []))
  var operands = List.filled_by(files.size, i => "{i}.png")
  at = match misfit {
    :wider | :taller => rng.between(1, files.size - 1)
    :color_for_copy => 2 * rng.below(pairs)
    :glassy_color => 2 * rng.below(pairs) + 1
    else => rng.below(files.size)
  }

  format = formats[rng.below(5)]
  var reason = ""
  match misfit {
    :wider | :taller => {
      own = if misfit is :wider { (width + 1, height) } else { (width, height + 1) }
      files[at] = file_of(own.0, own.1, format, [])
      reason = "is {own.0}x{own.1}, but the first copy is {width}x{height}"
    }
    :color_for_copy => (operands[at], reason) = ("#123", "is a color, where a copy should be")
    :glassy_color => {
      operands[at] = "#112233fe"
      reason = "has transparency, but copies and backgrounds have to be opaque"
    }
    :not_png => (files[at], reason) = (files[at][1..], "isn't a PNG file")
    :bad_header => (files[at], reason) = (file_of(0, height, format, []), "has an invalid header")
    :bad_checksum => {
      files[at][rng.between(12, 32)] ^= u8(1) << rng.below(8)
      reason = "is cut short or fails a checksum"
    }
  }

  with_files(numbered(files), () => {
    expect_refusal(operands.join(" "), "{operands[at]} {reason}")
  })
}

test "a file that ends anywhere before its pixels is named as cut short" with scenarios {
  file = with_chunks(file_of(1, each(1, 16), [8, 2, 0], []), "IDAT", [("tEXt", concat(["a note"]))])
  with_files([], () => {
    for size in 33..60 {
      write_file("a.png", file[..size])
      expect_refusal("a.png #000 a.png #fff", "a.png is cut short or fails a checksum")
    }
  })
}

test "a fault near the end of a streamed file is named, unless a header has one" with scenarios {
  with_glow(() => {
    var picture = Picture.filled(3, 40, rgb(9, 9, 9))
    whole = encode(picture)
    write_file("whole.png", whole)
    write_file("cut.png", whole[..whole.size - 1])
    picture.pixels[119] = transparent
    write_file("glass.png", encode(picture))

    expect_refusal("whole.png #000 cut.png #fff", "cut.png is cut short or fails a checksum")
    expect_refusal("glass.png whole.png cut.png #fff", "cut.png is cut short or fails a checksum")
    expect_refusal("glass.png a.png cut.png #fff", "a.png is 5x2, but the first copy is 3x40")
    expect_refusal(
      "whole.png #000 glass.png #fff",
      "glass.png has transparency, but copies and backgrounds have to be opaque",
    )
  })
}

test "a file that only the whole decoder accepts is still read" with scenarios {
  with_glow(() => {
    write_file("keyed.png", file_of(1, 16, [8, 2, 0], [u8(0); 64], transparency: [
      0, 1, 0, 1, 0, 1,
    ]))
    expect run_command("keyed.png #000 keyed.png #fff -o out").stdout
      .starts_with("layer-1-normal.png: 1x16")
  })
}

test "an animated copy or background is refused, whatever its format" with scenarios {
  (format, first, second) = each(
    ([u8(8), 2, 0], [u8(0), 20, 30, 80][..], [u8(0), 200, 0, 0][..]),
    ([u8(8), 2, 1], [u8(0), 20, 30, 80][..], [u8(0), 200, 0, 0][..]),
    ([u8(8), 3, 0], [u8(0), 0][..], [u8(0), 1][..]),
  )
  still = file_of(1, 1, format, first, palette: [20, 30, 80, 200, 0, 0])
  sand = file_of(1, 1, [8, 2, 0], [0, 220, 200, 150])
  with_files([], () => {
    write_file("a.png", with_second_frame(still, second))
    write_file("b.png", with_second_frame(sand, [0, 200, 0, 0]))
    write_file("night.png", still)
    write_file("sand.png", sand)
    expect_refusal("a.png #141e50 b.png #dcc896", "a.png {is_animated}")
    expect_refusal("night.png night.png sand.png b.png", "b.png {is_animated}")
  })
}

type Marking = unmarked | before_pixels | after_pixels

// The first copy has no pixels when there's an animation, so decoding would give another message.
test "just the files with an acTL chunk before their pixels are refused, and none is decoded" (
  marking: Marking,
  frames: u32,
  is_tall: Bool,
  seed: u64,
) with scenarios {
  set_time_limit(120s)
  var rng = random.new(seed)
  height = if is_tall { 16 } else { 1 }
  var files = List.filled_by(4, _ => white_column(edit rng, height))
  if marking is :before_pixels { files[0] = file_of(1, height, formats[rng.below(5)], []) }

  at = rng.below(4)
  control: List<(Text, List<u8>)> = [("acTL", be_words([frames, 0]))]
  if marking is :after_pixels { files[at] = with_chunks(files[at], "IEND", control) }
  added = any_notes(edit rng)
    + (if marking is :before_pixels { control } else { [] })
    + any_notes(edit rng)
  files[at] = with_chunks(files[at], "IDAT", added)

  with_files(numbered(files), () => {
    command = "0.png 1.png 2.png 3.png"
    if marking is :before_pixels {
      expect_refusal(command, "{at}.png {is_animated}")
    } else {
      expect answer_to(command).manifest.pixels["unknown"] == height
    }
  })
}

test "a still file that has the letters acTL in its text is read" with scenarios {
  with_glow(() => {
    before = answer_to(glow_operands, "before")
    note = concat(["Comment", [0, 0, 0, 0, 8], "acTL"])
    write_file("a.png", with_chunks(saved(".", "a.png"), "IDAT", [("tEXt", note)]))
    expect answer_to(glow_operands) == before
  })
}

test "neither those letters nor a GIF is taken for a PNG file" with scenarios {
  (ending, contents) = each(("png", "acTL\n"), ("gif", "GIF89a\n"))
  with_files([], () => {
    for name in ["a", "b"] { write_file("{name}.{ending}", contents) }
    expect_refusal("a.{ending} #000000 b.{ending} #ffffff", "a.{ending} isn't a PNG file")
  })
}
