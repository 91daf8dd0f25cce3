// Tells by their words whether a sentence of the original goes with one of the translation, since
// the translator may have put them in another order. Lines are compared in the same way.
import ./terms { Mention, Shared }
import ./words { Passage, Word }

// What ties two sentences, from the weakest to the strongest.
table Bond | distance: Int {
  loose    | 2
  worded   | 1  // They share a word that's in no other, or more words than either does with another.
  named    | 0  // They share a name or a number that's in no other.
}

// What the sentences and lines of two mentions say about pairing them. A bond counts only for a
// term that's repeated, since it's there to tell the copies apart.
pub type Kinship {
  by_sentence: Bond = :loose,
  by_line: Bond = :loose,
  pub readonly is_foreign: Bool = false,  // Each is beside a name that the other isn't.
  pub readonly lacks_name: Bool = false,  // At least one is.
  pub readonly shared_count: Size = 0,    // how many terms their sentences share
}

// The lower is the closer. Of two bonds that are equally strong, a sentence's beats a line's.
pub data Distance { by_best_bond: Int, by_sentence: Int }

Distance is Ordered

pub fn Kinship.distance(self) -> Distance {
  Distance {
    by_best_bond: min(@by_sentence.distance, @by_line.distance),
    by_sentence: @by_sentence.distance,
  }
}

pub fn Kinship.is_named(self) -> Bool { @by_sentence == :named or @by_line == :named }

pub fn Kinship.has_sentence_bond(self) -> Bool { @by_sentence != :loose }

// A capital at the start of a sentence shows little, unless it was copied or stands alone.
fn is_landmark(mention: Mention, original: Passage) -> Bool {
  if mention.is_copied { return true }
  for at in mention.words.start..mention.words.end {
    word = original.words[at]
    is_telling = (at > 0 and not original.ends_sentence(at - 1))
      or original.clause(word.clause) == mention.words
    if word.kind == :number or (is_telling and terms.is_name(word, original.text)) { return true }
  }

  false
}

// A sentence or a line. `landmark` is the term of a name or a number in it that only one part of
// the original has.
data Part { terms: Set<Size> = Set(), landmark: Size? = none }

// One text, divided into its parts.
data Side {
  parts: List<Part>,
  homes: List<Size>,        // each mention's part
  starts: Map<Size, Size>,  // the word at which each term is first mentioned
}

fn Side.new(mentions: [Mention], text: [Word], part_of: fn(Word) -> Size) -> Side {
  homes = mentions.map(mention => part_of(text[mention.words.start]))
  var parts = List.filled(part_of(text[text.size - 1]) + 1, Part {}), starts = Map<Size, Size>()
  for at, mention in mentions {
    parts[homes[at]].terms.add(mention.term)
    _ = starts.get_or_insert(mention.term, mention.words.start)
  }

  Side { parts, homes, starts }
}

fn Side.find_landmarks(edit self, landmarks: Set<Size>) {
  for edit part in @parts {
    part.landmark = part.terms.keys().first_where(term => landmarks.has(term))
  }
}

data Overlap { size: Size, bond: Bond }

// Both texts, divided into sentences or into lines.
data Division {
  original: Side,
  translation: Side,
  spread: Map<Size, Int>,                // how many parts of the original have each term
  overlaps: Map<(Size, Size), Overlap>,  // for each two parts that have words to pair
}

fn overlap_of(first: Part, second: Part, spread: Map<Size, Int>, landmarks: Set<Size>) -> Overlap {
  if first.terms.size > second.terms.size { return overlap_of(second, first, spread, landmarks) }
  var overlap = Overlap { size: 0, bond: :loose }
  for term in first.terms {
    if not second.terms.has(term) { continue }
    overlap.size += 1
    if landmarks.has(term) {
      overlap.bond = :named
    } else if overlap.bond == :loose and spread[term] == 1 {
      overlap.bond = :worded
    }
  }

  overlap
}

// The largest overlap that a part has, and how many other parts it has it with.
data Best { size: Size = 0, count: Size = 0 }

fn Best.add(edit self, size: Size) {
  if size > @size { self = Best { size } }
  if size == @size { @count += 1 }
}

// Ties two parts that are more alike than either is to any other, even if each of their words is
// elsewhere too.
fn Division.tie_best_parts(edit self) {
  var of_original = List.filled(@original.parts.size, Best {})
  var of_translation = List.filled(@translation.parts.size, Best {})
  for (from, to), overlap in @overlaps {
    of_original[from].add(overlap.size)
    of_translation[to].add(overlap.size)
  }

  for (from, to) in @overlaps.keys() {
    edit overlap = @overlaps[(from, to)]
    alone = Best { size: overlap.size, count: 1 }
    is_best = overlap.size > 1 and of_original[from] == alone and of_translation[to] == alone
    if is_best and overlap.bond == :loose { overlap.bond = :worded }
  }
}

// Returns none if either text has just one part, since that tells nothing apart.
fn divide(
  shared: Shared,
  options: [List<Size>],
  original: Passage,
  translation: Passage,
  part_of: fn(Word) -> Size,
) -> Division? {
  if part_of(try original.words.last()) == 0 or part_of(try translation.words.last()) == 0 {
    return none
  }

  var left = Side(shared.original, original.words, part_of)
  var right = Side(shared.translation, translation.words, part_of)
  var spread = Map<Size, Int>()
  for part in left.parts {
    for term in part.terms { spread.increment(term) }
  }

  landmarks = Set.of(shared.original.filter_map(mention => {
    if spread[mention.term] == 1 and is_landmark(mention, original) { mention.term } else { none }
  }))

  left.find_landmarks(landmarks)
  right.find_landmarks(landmarks)
  var overlaps = Map<(Size, Size), Overlap>()
  for index, others in options {
    for other in others {
      (from, to) = (left.homes[index], right.homes[other])
      _ = overlaps.get_or_insert_by(
        (from, to),
        () => overlap_of(left.parts[from], right.parts[to], spread, landmarks),
      )
    }
  }

  var division = Division { original: left, translation: right, spread, overlaps }
  division.tie_best_parts()
  division
}

// What one division says about two mentions.
data Reading {
  bond: Bond = :loose,
  is_foreign: Bool = false,
  lacks_name: Bool = false,
  overlap: Overlap? = none,
}

fn Division.read(self, shared: Shared, index: Size, other: Size) -> Reading {
  (mention, found) = (shared.original[index], shared.translation[other])
  (from, to) = (@original.homes[index], @translation.homes[other])
  overlap = @overlaps[(from, to)]

  unshared: [Size?; 2] = if overlap.bond == :named {
    [none, none]
  } else {
    [@original.parts[from].landmark, @translation.parts[to].landmark]
  }

  // If no name has changed sides, the translator may only have moved a full stop.
  is_foreign = unshared is [some(own), some(others)] and [own, others].any(term => {
    (@original.starts[term] < mention.words.start)
      != (@translation.starts[term] < found.words.start)
  })

  has_bond = overlap.bond != :loose and @spread[mention.term] > 1
  Reading {
    bond: if has_bond { overlap.bond } else { :loose },
    is_foreign,
    lacks_name: unshared.any(term => term is not none),
    overlap,
  }
}

pub type Layout { sentences: Division?, lines: Division? }

// `options` lists, for each mention in the original, those in the translation that it may go with.
pub fn Layout.new(
  shared: Shared,
  options: [List<Size>],
  original: Passage,
  translation: Passage,
) -> Layout {
  Layout {
    sentences: divide(shared, options, original, translation, word => word.sentence),
    lines: divide(shared, options, original, translation, word => word.line),
  }
}

// `other` has to be among the options of the original's mention at `index`.
pub fn Layout.kinship(self, shared: Shared, index: Size, other: Size) -> Kinship {
  sentences = @sentences else return Kinship {}
  by_sentence = sentences.read(shared, index, other)
  by_line = if @lines is some(lines) { lines.read(shared, index, other) } else { Reading {} }
  Kinship {
    by_sentence: by_sentence.bond,
    by_line: by_line.bond,
    is_foreign: by_sentence.is_foreign
      or (by_line.is_foreign and by_sentence.overlap?.bond != :named),
    lacks_name: by_sentence.lacks_name or by_line.lacks_name,
    shared_count: by_sentence.overlap?.size else 0,
  }
}
