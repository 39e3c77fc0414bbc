// Reads the usual kind of PNG a band at a time: 8-bit color that's opaque and isn't interlaced.
//
// It makes every check that decoder.stet does, but doesn't say what's wrong. A file that it calls
// irregular goes to that decoder, which either reads it or names the problem.
import crc
import ./chunks
import ./decoder
import ./filters { Filter }
import ./wavefront
import /src/band { Layout, strip_rows }
import /src/zlib/alphabets { window_size }
import /src/zlib/inflater { Inflater }
import /src/zlib/steps { Irregular }

const read_size = 1 << 16

// A band's buffers are sized by the header alone. So a wider picture is left to the whole decoder,
// which waits until the file has shown that it holds so many pixels.
const most_columns = 1 << 18

// Buffers that hold nothing between bands, so that each core can keep one set in its own cache.
pub type Scratch { raw: List<u8> = [], filtered: List<u8> = [] }

pub fn Scratch.new() -> Scratch { Scratch {} }

// A chunk whose body has this many bytes left, and this checksum so far.
data OpenChunk { kind: u32, left: Size, checksum: u32 }

type Place = between_chunks | inside(OpenChunk) | ended

pub type Stream {
  pub readonly layout: Layout,
  channels: Size,
  file_at: Size = chunks.signature.size,
  place: Place = :between_chunks,
  inflater: Inflater,
  history: List<u8> = [],  // the latest output, for matches to copy from
  unused: Size = 0,        // how much of that belongs to rows that are still to come
  above: List<wavefront.Vector> = [],
  rows_done: Size = 0,
}

// Returns none unless the file's first bytes show that it's of the usual kind.
pub fn Stream.open(head: [u8]) -> Stream? {
  (width, height, channels) = try decoder.usual_shape(head)
  if height < strip_rows or width > most_columns { return none }
  Stream { layout: Layout(width, height), channels, inflater: Inflater() }
}

// `read` fills a buffer from a place in the file, and returns how many bytes there were.
pub fn Stream.read_band(
  edit self,
  read: fn(Size, edit [u8]) -> Int fails Irregular,
  edit scratch: Scratch,
  edit planes: List<u8>,
) fails Irregular {
  row_size = 1 + @channels * @layout.width
  planes.grow_to(@channels * @layout.plane_size(), 0)
  scratch.raw.grow_to(read_size, 0)
  scratch.filtered.grow_to(
    window_size + @layout.rows * row_size + inflater.overrun + wavefront.overread,
    0,
  )

  band_rows = min(@layout.rows, @layout.height - @rows_done)
  start = @inflate(band_rows * row_size, read, edit scratch) else fail Irregular {}
  for first_row in 0..band_rows by strip_rows {
    rows = min(strip_rows, band_rows - first_row)
    filtered = scratch.filtered[start + first_row * row_size..]
    var chosen = [Filter.unfiltered; strip_rows]
    for y in 0..rows {
      chosen[y] = Filter.all.get(filtered[y * row_size]) else fail Irregular {}
    }

    if @channels == 3 {
      wavefront.undo<3>(chosen, filtered, @layout, first_row, edit @above, edit planes)
    } else {
      wavefront.undo<4>(chosen, filtered, @layout, first_row, edit @above, edit planes)
      for y in first_row..first_row + rows {
        if not is_opaque(planes[@layout.start_of(y, 3)..][..@layout.width]) { fail Irregular {} }
      }
    }
  }

  @rows_done += band_rows
  if @rows_done == @layout.height {
    has_more = @inflate(1, read, edit scratch) is not none
    if has_more or not @inflater.is_finished() { fail Irregular {} }
  }
}

simd fn is_opaque(opacities: [u8]) -> Bool {
  var least = u8(255)
  for opacity in opacities { least = min(least, opacity) }
  least == 255
}

// Puts the next bytes of the rows in `scratch.filtered`, and returns where they begin. Returns none
// if the file ends without so many.
fn Stream.inflate(
  edit self,
  size: Size,
  read: fn(Size, edit [u8]) -> Int fails Irregular,
  edit scratch: Scratch,
) -> Size? {
  var at = @history.size
  start = at - @unused
  scratch.filtered[..at].copy_from(@history)
  loop {
    at = @inflater.inflate(edit scratch.filtered, at, start + size)
    if at >= start + size { break }
    if @place is :ended { return none }
    count = read(@file_at, edit scratch.raw)
    @file_at += @take_chunks(scratch.raw[..count])
  }

  @unused = at - start - size
  @history.clear()
  @history.extend(scratch.filtered[..at].last_items(window_size))
  start
}

// Checks the chunks in the file's next bytes, and feeds their pixel data to the inflater. Returns
// how many of the bytes it used.
fn Stream.take_chunks(edit self, bytes: [u8]) -> Size {
  var at: Size = 0
  loop {
    match @place {
      :between_chunks => {
        kind = bytes.slice(at + 4, at + 8) else break
        if kind == "tRNS".bytes { fail Irregular {} }
        @place = :inside(OpenChunk {
          kind: kind.load_be32(0),
          left: bytes.load_be32(at),
          checksum: crc.crc32(0, kind),
        })

        at += 8
      }
      :inside(chunk) if chunk.left > 0 => {
        part = bytes[at..].first_items(chunk.left)
        if part.is_empty() { break }
        if chunk.kind == "IDAT".bytes.load_be32(0) { @inflater.feed(part) }
        @place = :inside(OpenChunk {
          ..chunk,
          left: chunk.left - part.size,
          checksum: crc.crc32(chunk.checksum, part),
        })

        at += part.size
      }
      :inside(chunk) => {
        if (bytes.be32(at) else break) != chunk.checksum { fail Irregular {} }
        @place = if chunk.kind == "IEND".bytes.load_be32(0) { :ended } else { :between_chunks }
        at += 4
      }
      :ended => {
        @inflater.end_input()
        break
      }
    }
  }

  if at == 0 { fail Irregular {} }
  at
}
