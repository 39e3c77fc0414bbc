// A PNG file is a signature and a series of chunks, each with a length, a kind and a checksum.
import crc

pub const signature: [u8; 8] = [0x89, 'P', 'N', 'G', '\r', '\n', 0x1a, '\n']

pub data Chunk { kind: [u8], body: [u8] }

pub fn put(edit file: List<u8>, kind: [u8], body: [u8]) {
  require kind.size == 4, body.size < 1 << 31

  file.put_be32(u32(body.size))
  file.extend(kind)
  file.extend(body)
  file.put_be32(checksum(kind, body))
}

// The chunks between the signature and IEND, or none if one is cut short or fails its checksum.
pub fn split(file: [u8]) -> List<Chunk>? {
  var chunks = List<Chunk>(), at: Size = signature.size
  loop {
    chunk = try read(file, at)
    if chunk.kind == "IEND".bytes { return chunks }
    chunks.push(chunk)
    at += 12 + chunk.body.size
  }
}

// The chunk that begins here, or none if it's cut short or fails its checksum.
pub fn read(file: [u8], at: Size) -> Chunk? {
  end = at + 8 + (try file.be32(at))
  kind = try file.slice(at + 4, at + 8)
  body = try file.slice(at + 8, end)
  if (try file.be32(end)) != checksum(kind, body) { return none }
  Chunk { kind, body }
}

// Whether an acTL chunk comes before the pixels. `read_at` fills a buffer from a place in the file,
// and returns how many bytes there were. Any damage is left for the decoder to name.
pub fn is_animated<E>(read_at: fn(Size, edit [u8]) -> Int fails E) -> Bool {
  var buffer = [u8(0); 4096], start: Size = signature.size
  loop {
    count = read_at(start, edit buffer)
    bytes = buffer[..count]
    var at: Size = 0
    while bytes.slice(at + 4, at + 8) is some(kind) {
      if kind == "acTL".bytes { return true }
      if kind == "IDAT".bytes or kind == "IEND".bytes { return false }
      at += 12 + Int(bytes.load_be32(at))
    }

    if at == 0 { return false }
    start += at
  }
}

fn checksum(kind: [u8], body: [u8]) -> u32 { crc.crc32(crc.crc32(0, kind), body) }

test "a chunk reads back, unless it's cut short or a bit is flipped" {
  var file = copy signature[..]
  put(edit file, "tEXt", "hello")
  put(edit file, "IEND", "")
  expect file.last_items(4) == [0xae, 0x42, 0x60, 0x82]  // Every PNG ends so.
  expect split(file) is some([chunk]) and chunk.body == "hello".bytes

  for at in signature.size..file.size {
    expect split(file[..at]) is none
    file[at] ^= 1
    expect split(file) is none
    file[at] ^= 1
  }
}
