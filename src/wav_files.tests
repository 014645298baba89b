// Makes WAV files for the other tests.

pub fn chunk(id: Str, body: [u8]) -> List<u8> {
  concat([id, u32(body.size).le_bytes(), body, List.filled(body.size % 2, u8(0))])
}

pub fn riff(chunks: [List<u8>]) -> List<u8> { chunk("RIFF", concat(["WAVE", chunks.join([])])) }

// The body of a plain format chunk. The tag is 1 for integers, and 3 for floats.
pub fn plain(tag: Int, bits: Int, rate: Int, channels: Int) -> List<u8> {
  var body = List<u8>()
  body.put_le16(u16(tag))
  body.put_le16(u16(channels))
  body.put_le32(u32(rate))
  body.put_le32(u32.wrap(rate * channels * bits / 8))
  body.put_le16(u16(channels * bits / 8))
  body.put_le16(u16(bits))
  body
}

pub fn extensible(tag: Int, bits: Int, rate: Int, channels: Int) -> List<u8> {
  plain(0xfffe, bits, rate, channels)
    + [22, 0, u8(bits), 0, 3, 0, 0, 0]
    + [u8(tag), 0, 0, 0, 0, 0, 0x10, 0, 0x80, 0, 0, 0xaa, 0, 0x38, 0x9b, 0x71]
}

// A file of 16-bit samples.
pub fn simple(rate: Int, channels: Int, audio: [u8]) -> List<u8> {
  riff([chunk("fmt ", plain(1, 16, rate, channels)), chunk("data", audio)])
}
