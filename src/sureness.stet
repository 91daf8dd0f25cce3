// Defines what a sure span promises, for the claims. None of this runs. It's worded in pairs and
// words, and not in the owners and doubts that the code works with.
import ./anchors { Alignment }
import ./pairs { Match }
import ./ranges { Range }
import ./words { Word }

pub spec fn is_negation(key: Str) -> Bool {
  key is "no" | "not" | "never" | "nor" | "none" | "nothing" | "nobody" | "cannot" | "without" | "t"
    or key is "neither" | "noone" | "nowhere"
    or key is "dont" | "doesnt" | "didnt" | "isnt" | "arent" | "wasnt" | "werent" | "hasnt"
      | "havent" | "hadnt" | "cant" | "couldnt" | "wont" | "wouldnt" | "shant" | "shouldnt"
      | "mustnt" | "mightnt" | "neednt" | "oughtnt" | "darent" | "aint"
    or key.ends_with("n\u{2bc}t")
}

spec fn has_key(words: [Word], at: Int, key: Str) -> Bool {
  0 <= at < words.size and words[at].key == key
}

// The two words from `at` on are the letters of an "am" or a "pm", as in "a m" or "p-m".
spec fn is_split(words: [Word], at: Int) -> Bool {
  (has_key(words, at, "a") or has_key(words, at, "p")) and has_key(words, at + 1, "m")
}

// This doesn't ask how the hour is written. Only an undotted "am" beside "I" is let off, as the
// verb.
spec fn may_be_time_of_day(words: [Word], at: Int) -> Bool {
  has_key(words, at, "pm")
    or (has_key(words, at, "am")
      and not has_key(words, at - 1, "i")
      and not has_key(words, at + 1, "i"))
    or is_split(words, at)
    or is_split(words, at - 1)
}

// A reader who misses this word may do the wrong thing, or do it at the wrong time.
spec fn is_vital(words: [Word], at: Int) -> Bool {
  0 <= at < words.size
    and (words[at].kind is :number | :address | :meridiem | :sign(_)
      or words[at].is_dotted
      or is_negation(words[at].key)
      or may_be_time_of_day(words, at))
}

pub spec fn is_among(at: Int, part: Range) -> Bool { part.start <= at < part.end }

// This word of the original is vital, and in no pair.
pub spec fn is_lost(alignment: Alignment, at: Int) -> Bool {
  is_vital(alignment.original.words, at)
    and every pair in alignment.pairing.pairs { not is_among(at, pair.words.original) }
}

// The stretch has the whole translation of every pair that the span has a word of.
pub spec fn has_all_pairs(alignment: Alignment, span: Range, stretch: Range) -> Bool {
  every pair in alignment.pairing.pairs {
    Match { original: from, translation: to } = pair.words
    if from.overlaps(span) { stretch.start <= to.start and to.end <= stretch.end }
  }
}

// Each vital word of the span has a pair, whose whole translation is in the stretch. Here the span
// and the stretch count bytes.
pub spec fn keeps_vital_words(alignment: Alignment, span: Range, stretch: Range) -> Bool {
  Alignment { original, translation, pairing } = alignment
  every at, word in original.words {
    if word.range.overlaps(span) and is_vital(original.words, at) {
      any pair in pairing.pairs {
        Match { original: from, translation: to } = pair.words
        is_among(at, from)
          and to.start < to.end <= translation.words.size
          and stretch.start <= translation.words[to.start].range.start
          and translation.words[to.end - 1].range.end <= stretch.end
      }
    }
  }
}

// No word in the stretch is paired with a number that's outside the span.
pub spec fn has_only_own_numbers(alignment: Alignment, span: Range, stretch: Range) -> Bool {
  every pair in alignment.pairing.pairs {
    Match { original: from, translation: to } = pair.words
    every at, word in alignment.original.words {
      if to.overlaps(stretch) and is_among(at, from) and word.kind == :number { is_among(at, span) }
    }
  }
}

// The stretch has a number that's in no pair.
pub spec fn has_loose_number(alignment: Alignment, stretch: Range) -> Bool {
  any at, word in alignment.translation.words {
    word.kind == :number
      and is_among(at, stretch)
      and every pair in alignment.pairing.pairs { not is_among(at, pair.words.translation) }
  }
}

// Each number that's outside the span, but in its sentences, has a pair.
pub spec fn are_numbers_around_paired(alignment: Alignment, span: Range) -> Bool {
  words = alignment.original.words
  every at, word in words {
    is_near = span.start < span.end <= words.size
      and words[span.start].sentence <= word.sentence <= words[span.end - 1].sentence
    if word.kind == :number and is_near and not is_among(at, span) { not is_lost(alignment, at) }
  }
}

// No number in the stretch could be one from beside the span, written in another way.
pub spec fn has_no_rewritten_number(alignment: Alignment, span: Range, stretch: Range) -> Bool {
  not has_loose_number(alignment, stretch) or are_numbers_around_paired(alignment, span)
}
