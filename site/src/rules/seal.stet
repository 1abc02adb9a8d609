// Wraps a text so that the damage that mail and retyping do is noticed. A checksum alone would miss
// a cut now and then, so the text's size goes in front of it.
import codec
import crc

const checksum_size = 8

fn checksum(body: [u8]) -> Text { codec.hex(crc.crc32(0, body).be_bytes()) }

pub fn seal(body: Str) -> Text { "{body.size}.{body}{checksum(body)}" }

pub fn unseal(sealed: [u8]) -> [u8]? {
  (written_size, some(rest)) = sealed.cut('.') else return none
  size = rest.size - checksum_size
  if size < 0 or written_size != "{size}".bytes { return none }
  if rest[size..] == checksum(rest[..size]).bytes { rest[..size] } else { none }
}

pub proof fn a_whole_seal_opens(body: Str) { claim unseal(seal(body)) == some(body.bytes) }

pub proof fn a_cut_breaks_the_seal(body: Str, kept: Size) {
  claim if kept < seal(body).size { unseal(seal(body).bytes[..kept]) is none }
}

pub proof fn a_change_breaks_the_seal(body: Str, changed: [u8], at: Size, byte: u8) {
  spec sealed = seal(body).bytes

  require at < sealed.size and byte != sealed[at] and changed == sealed.with_item_at(at, byte)

  claim unseal(changed) is none

  start = signed_decimal(body.size).size + 1
  end = start + body.size
  if at < start {
    // If the dot seems to move, the size gets fewer digits for a longer text, or more for a
    // shorter.
    if changed.find('.') is some(dot) and dot < end {
      digits_grow_with_the_number(body.size, end - dot - 1)
      digits_grow_with_the_number(end - dot - 1, body.size)
      prove changed[..dot] != signed_decimal(end - dot - 1)
    }
  } else if at < end {
    prove changed[start..end] == body.bytes.with_item_at(at - start, byte)
    prove changed[end..] == checksum(body).bytes

    // Changing one byte always changes a CRC-32.
    crc.crc32_shows_change(0, body, at - start, byte)
    prove checksum(changed[start..end]) != checksum(body)
    prove changed.find('.') == some(start - 1)
  } else {
    // The text is whole, so it doesn't match the changed checksum.
    prove changed[start..end] == body.bytes
    prove changed.find('.') == some(start - 1)
  }
}

proof fn digits_grow_with_the_number(low: Int, high: Int) {
  claim if 0 <= low <= high { decimal(low).size <= decimal(high).size }

  if 10 <= low <= high { digits_grow_with_the_number(low / 10, high / 10) }
}
