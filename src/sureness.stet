// Defines what a sure span promises, for the claims. None of this runs. It's worded in pairs and
// words, and not in the owners and doubts that the code works with.
import ./anchors { Alignment }
import ./ranges { Range }
import ./words { Word }

pub spec fn is_negation(key: Str) -> Bool {
  key is "no" | "not" | "never" | "nor" | "none" | "nothing" | "nobody" | "cannot" | "without" | "t"
    or key.ends_with("n\u{2bc}t")
}

// The three words from `at` on are like "6 a.m.".
spec fn is_dotted_time(words: [Word], at: Int) -> Bool {
  0 <= at < words.size - 2
    and words[at].kind == :number
    and words[at + 1].key is "a" | "p"
    and words[at + 2].key == "m"
}

// A reader who misses this word may do the wrong thing, or do it at the wrong time.
spec fn is_vital(words: [Word], at: Int) -> Bool {
  0 <= at < words.size
    and (words[at].kind is :number | :address | :meridiem
      or is_negation(words[at].key)
      or is_dotted_time(words, at - 1)
      or is_dotted_time(words, at - 2))
}

pub spec fn is_among(at: Int, part: Range) -> Bool { part.start <= at < part.end }

// This word of the original is vital, and in no pair.
pub spec fn is_lost(alignment: Alignment, at: Int) -> Bool {
  is_vital(alignment.original.words, at)
    and every pair in alignment.pairing.pairs { not is_among(at, pair.words.original) }
}
