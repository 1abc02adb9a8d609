// A set-up as a link. All of it goes in the fragment, after the "#", which browsers keep from the
// site's host.
import bytes
import codec

import ./seal { a_change_breaks_the_seal, a_cut_breaks_the_seal, seal, unseal }
import ./setup { Setup }

// These count the characters of the whole address.
pub const longest_for_mail = 2000
pub const longest = 100_000

pub fn write(setup: Setup) -> Text { seal(spell(setup)) }

fn spell(setup: Setup) -> Text {
  codec.base64_with(bytes.encode(setup), codec.base64_url_safe)
}

pub fn read(fragment: [u8]) -> Setup? {
  claim if result is some(found) { found.is_within_limits() }

  packed = try codec.from_base64_exact(try unseal(fragment), codec.base64_url_safe)
  found = try bytes.try_decode<Setup>(packed)
  if found.is_within_limits() { found } else { none }
}

// A plain word, as in "#top", names a place on the page. Anything else has to open or be refused.
pub fn is_meant_as_link(fragment: [u8]) -> Bool { fragment.any(byte => not byte.is_letter()) }

pub proof fn a_link_opens_as_it_was_made(setup: Setup) {
  claim if setup.is_within_limits() { read(write(setup)) == some(setup) }
  claim if not setup.is_within_limits() { read(write(setup)) is none }
  claim is_meant_as_link(write(setup))

  codec.base64_round_trip(bytes.encode(setup), codec.base64_url_safe)
}

pub proof fn a_link_that_is_cut_is_refused(setup: Setup, kept: Size) {
  spec whole = write(setup).bytes

  require 0 < kept < whole.size

  claim is_meant_as_link(whole[..kept]) and read(whole[..kept]) is none

  a_cut_breaks_the_seal(spell(setup), kept)
}

pub proof fn a_link_that_is_changed_is_refused(setup: Setup, changed: [u8], at: Size, byte: u8) {
  spec whole = write(setup).bytes

  require at < whole.size and byte != whole[at] and changed == whole.with_item_at(at, byte)

  claim is_meant_as_link(changed) and read(changed) is none

  a_change_breaks_the_seal(spell(setup), changed, at, byte)
}
