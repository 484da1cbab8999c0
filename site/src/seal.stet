// Writes bytes as text that can go in an address, and that shows if it's been cut short or changed.
import codec
import crc

// The text is the bytes in base64, which has no dots, and then a dot and a checksum of that.
pub fn seal(content: [u8]) -> Text {
  code = codec.base64_url(content)
  "{code}.{checksum(code)}"
}

pub fn unseal(text: [u8]) -> List<u8>? {
  (code, some(sum)) = text.cut('.') else return none
  if sum != checksum(code).bytes { return none }
  codec.from_base64_exact(code, codec.base64_url_safe)
}

fn checksum(code: [u8]) -> Text { codec.hex(crc.crc32(0, code).be_bytes()) }

// ## What the seal shows

pub proof fn reads_back(content: [u8]) { claim unseal(seal(content)) == some(content) }

pub proof fn shows_a_cut(text: [u8], size: Size) {
  require unseal(text) is not none and size < text.size
  claim unseal(text[..size]) is none
}

pub proof fn shows_a_change(text: [u8], at: Size, byte: u8) {
  require unseal(text) is not none and at < text.size and byte != text[at]
  claim unseal(text.with_item_at(at, byte)) is none

  (code, changed) = (text.cut('.').0, text.with_item_at(at, byte))
  prove text == code + ['.'] + checksum(code).bytes and text.size == code.size + 9
  if changed.cut('.') is (other, some(sum)) and sum == checksum(other).bytes {
    // A checksum's length is fixed, so the dot is where it was, and one side of it is unchanged.
    prove other.size == code.size
    if at < code.size {
      prove other == code.with_item_at(at, byte) and sum == checksum(code).bytes
      crc.crc32_shows_change(0, code, at, byte)  // So the old checksum can't fit the new bytes.
    }
  }
}
