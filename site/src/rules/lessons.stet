// Experiments that are worth trying, each with the settings that it starts from.
import ./creek { Creek, Nuggets, Skill }
import ./curve { Price, Prices }
import ./score { Cutoff }

pub table Lesson | title: Str | nuggets: Nuggets | skill: Skill | missed: Price | false_find: Price
    | cutoff: Cutoff {
  rich_seam | "A rich seam"           | 500 | 90 | 1   | 1  | 50.0
  thin_seam | "The gold runs thin"    | 10  | 90 | 5   | 1  | 50.0
  best_tool | "A far better detector" | 10  | 99 | 5   | 1  | 50.0
  empty_pan | "The lazy prospector"   | 10  | 90 | 1   | 1  | 100.0
  screening | "Don’t miss a nugget"   | 20  | 90 | 200 | 1  | 50.0
  spam      | "Never cry gold"        | 200 | 90 | 1   | 50 | 50.0
}

pub fn Lesson.creek(self) -> Creek { Creek { nuggets: @nuggets, skill: @skill } }
pub fn Lesson.prices(self) -> Prices { Prices { missed: @missed, false_find: @false_find } }

// These ask for a guess.
pub fn Lesson.begins_mixed(self) -> Bool { self is :thin_seam | :best_tool }

pub fn Lesson.story(self) -> Str {
  match self {
    :rich_seam => "Half the pebbles are gold, and the detector is right 9 times in 10. The pan is 90% gold, just as you’d hope."
    :thin_seam => "It’s the same detector and the same gate, but only 1 pebble in 100 is gold. Guess how much of the pan is real, then separate the heaps."
    :best_tool => "Gold is still 1 in 100, but now the detector is right 99 times in 100. Surely the pan is pure this time? Guess, then look."
    :empty_pan => "Keep nothing, and you’re right about 99% of the pebbles without finding any gold. Being mostly right isn’t the same as being useful."
    :screening => "As in screening for a disease, a miss costs 200 false alarms. Go to the cheapest cutoff, and see how much pyrite is worth putting up with."
    :spam => "As with a spam filter that might bin a real letter, a false find costs 50 misses. The cheapest cutoff lets plenty of gold get away."
  }
}
