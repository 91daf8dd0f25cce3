// The little that the program knows about English, the language of the originals.
import ./sureness
import ./words { Word }

// Words that often have no word of their own in a translation. The fragments come from
// contractions, which split at the apostrophe.
const fillers: Set<Text> = word_set(
  "a an the of to in on at for by with from as and or that this these those it its "
    + "you your we our they their them am is are was were be been do does have has will please "
    + "s re ll ve don doesn isn aren"
)

// "t" is what's left of n't, unless it was typed with no apostrophe.
const negations: Set<Text> = word_set(
  "no not never neither nor none noone nothing nobody nowhere cannot without t "
    + "dont doesnt didnt isnt arent wasnt werent hasnt havent hadnt cant couldnt wont wouldnt "
    + "shant shouldnt mustnt mightnt neednt oughtnt darent aint"
)

// Words that stand between two phrases, and belong to neither.
const joiners: Set<Text> =
  word_set("and or nor but plus then before after until unless if when while")

fn word_set(list: Str) -> Set<Text> { Set.of(list.words().map(word => "{word}")) }

// The verb in "I am" is a filler, and the same letters in "6 am" or "a.m." aren't. Nor is the A of
// "Zone A".
pub fn is_filler(word: Word) -> Bool {
  word.kind == :letters and not word.is_label and not word.is_dotted and fillers.has(word.key)
}

pub fn is_joiner(word: Word) -> Bool { joiners.has(word.key) }

// Some apostrophes count as letters, so a contraction that's typed with one stays whole.
pub fn is_negation(key: Str) -> Bool {
  claim result == sureness.is_negation(key)

  negations.has(key) or key.ends_with("n\u{2bc}t")
}

// A time that's written in words ends with one of these, as in "six thirty" and "6 o'clock".
fn ends_spelled_time(key: Str) -> Bool {
  key is "one" | "two" | "three" | "four" | "five" | "six" | "seven" | "eight" | "nine" | "ten"
    | "eleven" | "twelve" | "fifteen" | "twenty" | "thirty" | "forty" | "fifty" | "clock"
}

fn follows_hour(words: [Word], at: Int) -> Bool {
  at > 0 and (words[at - 1].kind == :number or ends_spelled_time(words[at - 1].key))
}

// Returns the key of the word at `other`, if it's in the same clause as the one at `at`.
fn key_beside(words: [Word], at: Size, other: Int) -> Str? {
  word = try words.get(other)
  if word.clause == words[at].clause { word.key[..] } else { none }
}

// There are too many ways to write a time to list, so it's the verb that has to be recognized.
fn is_verb_am(words: [Word], at: Size) -> Bool {
  is_after_hour = follows_hour(words, at) and key_beside(words, at, at - 1) is not none
  words[at].kind != :meridiem
    and not is_after_hour
    and (key_beside(words, at, at - 1) == "i" or key_beside(words, at, at + 1) == "i")
}

// An odd spelling, such as "a m" or "p-m", is split into two words, and this recognizes the first.
fn starts_split_meridiem(words: [Word], at: Int) -> Bool {
  0 <= at < words.size - 1 and words[at].key is "a" | "p" and words[at + 1].key == "m"
}

// Returns true for the "am" or "pm" of a time, and for each letter of one that was split.
pub fn is_time_of_day(words: [Word], at: Size) -> Bool {
  words[at].is_dotted
    or words[at].key == "pm"
    or (words[at].key == "am" and not is_verb_am(words, at))
    or starts_split_meridiem(words, at)
    or starts_split_meridiem(words, at - 1)
}
