// A sample list, to show what a teacher can enter: a day's finds with a metal detector.
import ./examples { Example }
import ./listing

pub const finds: List<Example> = listing.read(text).examples catch _ {
  panic("the sample is well formed")
}

const text = """
  Wedding ring, 92, gold
  Sovereign, 85, gold
  Brass padlock, 85, pyrite
  Locket, 78, gold
  Ring pull, 71, pyrite
  Gold tooth, 66, gold
  Bottle cap, 60, pyrite
  Foil ball, 60, pyrite
  Cufflink, 60, gold
  Fishing weight, 54, pyrite
  House key, 47, pyrite
  Teaspoon, 47, pyrite
  Toy car, 42, pyrite
  Thin chain, 36, gold
  Tent peg, 36, pyrite
  Sardine tin, 30, pyrite
  Hairpin, 30, pyrite
  Zip, 30, pyrite
  Rusty nail, 22, pyrite
  Fishhook, 15, pyrite
  Paper clip, 15, pyrite
  Staple, 6, pyrite
  """
