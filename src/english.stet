// The little that the program knows about English, the language of the originals.
import ./words { Word }

// Words that often have no word of their own in a translation. The fragments come from
// contractions, which split at the apostrophe.
const fillers: Set<Text> = word_set(
  "a an the of to in on at for by with from as and or that this these those it its "
    + "you your we our they their them am is are was were be been do does have has will please "
    + "s re ll ve don doesn isn aren"
)

// "t" is what's left of n't.
const negations: Set<Text> = word_set("no not never nor none nothing nobody cannot without t")

fn word_set(list: Str) -> Set<Text> { Set.of(list.words().map(word => "{word}")) }

// The verb in "I am" is a filler, and the same letters in "6 am" aren't.
pub fn is_filler(word: Word) -> Bool { word.kind == :letters and fillers.has(word.key) }

// One apostrophe, U+02BC, counts as a letter, so a contraction that's typed with it stays whole.
pub fn is_negation(key: Str) -> Bool { negations.has(key) or key.ends_with("n\u{2bc}t") }

// A time that's written in words ends with one of these, as in "six thirty" and "6 o'clock".
fn ends_spelled_time(key: Str) -> Bool {
  key is "one" | "two" | "three" | "four" | "five" | "six" | "seven" | "eight" | "nine" | "ten"
    | "eleven" | "twelve" | "fifteen" | "twenty" | "thirty" | "forty" | "fifty" | "clock"
}

fn follows_hour(words: [Word], at: Int) -> Bool {
  at > 0 and (words[at - 1].kind == :number or ends_spelled_time(words[at - 1].key))
}

// "6 a.m." is split into three words, and this recognizes the second.
fn starts_dotted_meridiem(words: [Word], at: Int) -> Bool {
  at < words.size - 1
    and follows_hour(words, at)
    and words[at].key is "a" | "p"
    and words[at + 1].key == "m"
}

// Returns true for the "am" or "pm" of a time, and for each letter of its "a.m." or "p.m.".
pub fn is_time_of_day(words: [Word], at: Size) -> Bool {
  words[at].kind == :meridiem
    or (words[at].key is "am" | "pm" and at > 0 and ends_spelled_time(words[at - 1].key))
    or starts_dotted_meridiem(words, at)
    or starts_dotted_meridiem(words, at - 1)
}
