import ./creek { Creek }
import ./curve { Prices }
import ./examples { Example }
import ./score { Cutoff }

const plain = Setup {
  question: "",
  pebbles: :generated(Creek { nuggets: 50, skill: 90 }),
  cutoff: 50.0,
  prices: Prices { missed: 5, false_find: 1 },
  form: :cost,
  is_separated: true,
}

const ring = Example { name: "Ring", score: 90.0, is_gold: true }
const nail = Example { name: "Nail", score: 5.0, is_gold: false }

fn opens(setup: Setup) -> Bool { read(write(setup)) is not none }

fn scooped(nuggets: Int, seed: Int) -> Setup {
  Setup { ..plain, pebbles: :generated(Creek { nuggets, skill: 75, luck: :random(seed) }) }
}

fn listed(examples: List<Example>, copies: Size = 1, cutoff: Cutoff = 5.0) -> Setup {
  Setup { ..plain, pebbles: :listed(examples, copies), cutoff }
}

test "a question has up to 200 characters, however many bytes they take" {
  letter = each("a", "é", "🪙")
  expect opens(Setup { ..plain, question: letter.repeat(200) })
  expect not opens(Setup { ..plain, question: letter.repeat(201) })
}

test "a creek opens as far as the page's controls go, and no further" {
  expect opens(scooped(1, 0)) and opens(scooped(500, 999_999_999))
  expect not opens(each(scooped(501, 0), scooped(50, -1), scooped(50, 1_000_000_000)))
  expect opens(Setup { ..plain, cutoff: 0.0 }) and opens(Setup { ..plain, cutoff: 100.0 })
  expect not opens(Setup { ..plain, cutoff: -0.000001 })
  expect not opens(Setup { ..plain, cutoff: 100.000001 })
}

test "a list opens if it fits the sluice, and its gate is on its own scale" {
  expect opens(listed([nail])) and not opens(listed([]))
  expect opens(listed(List.filled(2000, nail))) and not opens(listed(List.filled(2001, nail)))
  expect opens(listed([nail], copies: 100))
  expect not opens(listed([nail], copies: each(0, 101, 1 << 50)))
  expect opens(listed(List.filled(1000, nail), copies: 2))
  expect not opens(listed(List.filled(1000, nail) + [ring], copies: 2))
  expect opens(listed([ring], cutoff: 90.0)) and not opens(listed([ring], copies: 2, cutoff: 90.0))
  expect opens(listed([ring, nail], cutoff: 0.0)) and opens(listed([ring, nail], cutoff: 90.0))
  expect not opens(listed([ring, nail], cutoff: -0.000001))
  expect not opens(listed([ring, nail], cutoff: 90.000001))
}

// Swaps one number for another inside a link, and seals it afresh.
fn forged(setup: Setup, from: Int, to: Int) -> Setup? {
  packed = bytes.encode(setup).replace(bytes.encode(from), bytes.encode(to))
  read(seal(codec.base64_url(packed)))
}

test "a price, a skill or a score that's beyond its type is refused, even under a good seal" {
  dear = Setup { ..plain, prices: Prices { missed: 777, false_find: 1 } }
  expect forged(dear, 777, 1000)?.prices.missed == some(1000) and forged(dear, 777, 1001) is none
  expect forged(plain, 90, 99) is not none and forged(plain, 90, 100) is none
  expect forged(listed([ring, nail]), 90_000_000, 1_000_000_000_000) is not none
  expect forged(listed([ring, nail]), 90_000_000, 1_000_000_000_001) is none
}

test "a link needs no escapes, and no name or answer can be read in it" (question: Text) {
  written = write(Setup { ..listed([ring, nail]), question })
  expect written.bytes.all(byte => byte.is_letter() or byte.is_digit() or byte is '.' | '-' | '_')
  expect not ["Ring", "Nail", "gold", "pyrite"].any(word => written.contains(word))
}

// These links are on worksheets. If this fails, mend the code, and leave them as they are.
test "links from the first version open as they did" {
  expect read("63.hmI-e2Efh0KakK7pyIIXs__RBQEBwGTbG4Dw-gJAwZ89g38EIxqQ_MDtZhhaGDIedffbb68")
    == some(plain)
  expect read(
    "74.hmI-e2Efh0KakK7pyIIXs__RBQEAwJkyG4Dw-gJEV2h5P8GfPYN_BCMakPzBLRgbFc1bBxhLCgbf379173"
  ) == some(Setup { ..scooped(10, 123_456_789), question: "Why?", form: :roc, is_separated: false })
  expect read(
    "83.hmI-e2Efh0KakK7pyIIXs__RBQEBwLP3GkBLTEDCI8GiA98wukKOk0RSaW5nG4BKXQUBRE5haWwaQEtMAAc29dc005b"
  ) == some(Setup { ..listed([ring, nail], copies: 7), form: :close_up })
}
