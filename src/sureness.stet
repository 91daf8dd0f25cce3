// Defines what a sure span promises, for the claims. None of this runs. It's worded in pairs and
// words, and not in the owners and doubts that the code works with.
import ./anchors { Alignment }
import ./pairs { Match }
import ./ranges { Range }
import ./words { Word }

pub spec fn is_negation(key: Str) -> Bool {
  key is "no" | "not" | "never" | "nor" | "none" | "nothing" | "nobody" | "cannot" | "without" | "t"
    or key.ends_with("n\u{2bc}t")
}

// The three words from `at` on are like "6 a.m.".
spec fn is_dotted_time(words: [Word], at: Int) -> Bool {
  0 <= at < words.size - 2
    and words[at].kind == :number
    and words[at + 1].key is "a" | "p"
    and words[at + 2].key == "m"
}

// A reader who misses this word may do the wrong thing, or do it at the wrong time.
spec fn is_vital(words: [Word], at: Int) -> Bool {
  0 <= at < words.size
    and (words[at].kind is :number | :address | :meridiem
      or is_negation(words[at].key)
      or is_dotted_time(words, at - 1)
      or is_dotted_time(words, at - 2))
}

pub spec fn is_among(at: Int, part: Range) -> Bool { part.start <= at < part.end }

// This word of the original is vital, and in no pair.
pub spec fn is_lost(alignment: Alignment, at: Int) -> Bool {
  is_vital(alignment.original.words, at)
    and every pair in alignment.pairing.pairs { not is_among(at, pair.words.original) }
}

// The stretch has the whole translation of every pair that the span has a word of.
pub spec fn has_all_pairs(alignment: Alignment, span: Range, stretch: Range) -> Bool {
  every pair in alignment.pairing.pairs {
    Match { original: from, translation: to } = pair.words
    if from.overlaps(span) { stretch.start <= to.start and to.end <= stretch.end }
  }
}

// Each vital word of the span has a pair, whose whole translation is in the stretch. Here the span
// and the stretch count bytes.
pub spec fn keeps_vital_words(alignment: Alignment, span: Range, stretch: Range) -> Bool {
  Alignment { original, translation, pairing } = alignment
  every at, word in original.words {
    if word.range.overlaps(span) and is_vital(original.words, at) {
      any pair in pairing.pairs {
        Match { original: from, translation: to } = pair.words
        is_among(at, from)
          and to.start < to.end <= translation.words.size
          and stretch.start <= translation.words[to.start].range.start
          and translation.words[to.end - 1].range.end <= stretch.end
      }
    }
  }
}

// No word in the stretch is paired with a number that's outside the span.
pub spec fn has_only_own_numbers(alignment: Alignment, span: Range, stretch: Range) -> Bool {
  every pair in alignment.pairing.pairs {
    Match { original: from, translation: to } = pair.words
    every at, word in alignment.original.words {
      if to.overlaps(stretch) and is_among(at, from) and word.kind == :number { is_among(at, span) }
    }
  }
}
