// Writes a PNG with a palette. The pixels aren't compressed, since grainy sand would gain little.
import crc

pub data Color { red: u8, green: u8, blue: u8 }

const longest_block = 65_535

// The pixels are indexes into the palette, in rows from the top.
pub fn encode(width: Size, pixels: [u8], palette: [Color]) -> List<u8> {
  require width > 0, pixels.size > 0, pixels.size % width == 0, 1 <= palette.size <= 256

  var header = List<u8>()
  header.put_be32(u32(width))
  header.put_be32(u32(pixels.size / width))
  header.extend([8, 3, 0, 0, 0])  // Eight bits for each pixel, a palette, and no interlacing.

  var rows = List<u8>()
  for row in pixels.chunks(width) {
    rows.push(0)  // The row isn't filtered.
    rows.extend(row)
  }

  var colors = List<u8>()
  for color in palette { colors.extend([color.red, color.green, color.blue]) }

  var file: List<u8> = [0x89, 'P', 'N', 'G', '\r', '\n', 0x1a, '\n']
  add_chunk(edit file, "IHDR", header)
  add_chunk(edit file, "PLTE", colors)
  add_chunk(edit file, "IDAT", stored_zlib(rows))
  add_chunk(edit file, "IEND", [])
  file
}

fn add_chunk(edit file: List<u8>, kind: Str, body: [u8]) {
  file.put_be32(u32(body.size))
  file.extend(kind)
  file.extend(body)
  file.put_be32(crc.crc32(crc.crc32(0, kind), body))
}

fn stored_zlib(bytes: [u8]) -> List<u8> {
  var stream: List<u8> = [0x78, 0x01]
  for start in 0..bytes.size by longest_block {
    end = min(start + longest_block, bytes.size)
    stream.push(if end == bytes.size { 1 } else { 0 })
    stream.put_le16(u16(end - start))
    stream.put_le16(~u16(end - start))
    stream.extend(bytes[start..end])
  }

  stream.put_be32(adler32(bytes))
  stream
}

fn adler32(bytes: [u8]) -> u32 {
  var low = 1, high = 0
  for block in bytes.chunks(longest_block) {
    for byte in block {
      low += byte
      high += low
    }

    low %= 65_521
    high %= 65_521
  }

  u32(high << 16 | low)
}

// test/check_outputs.py reads a whole picture with another zlib.
expect adler32("Wikipedia") == 0x11e6_0398
expect stored_zlib("a") == [0x78, 1, 1, 1, 0, 0xfe, 0xff, 'a', 0, 0x62, 0, 0x62]
