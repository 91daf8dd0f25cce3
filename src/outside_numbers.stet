// Tells whether a stretch has taken in a number that the original has outside the span, where no
// pair shows it. All ranges count words.
import ./anchors { Alignment }
import ./numbers_and_codes { spaces_in }
import ./ranges { Range }
import ./sureness
import ./words { Word }

// A number as it was read. `edges` are the places in its key where a real one could begin or end.
type Run { key: Text, edges: Set<Size> }

fn Run.new(number: Word, text: Str) -> Run {
  var edges = Set<Size>()
  edges.extend([0, number.key.size])
  for space in spaces_in(number, text) { edges.add(space.digits_before) }
  Run { key: number.key, edges }
}

// Returns true if some whole groups of one run have the same digits as some whole groups of the
// other. So "132 500 24" may share a number with "13 25 00", but not with "2".
fn Run.may_share_number(self, other: Run) -> Bool {
  @edges.any(start => other.edges.any(other_start => {
    for size in 1..=min(@key.size - start, other.key.size - other_start) {
      if @key[start + size - 1] != other.key[other_start + size - 1] { break }
      if @edges.has(start + size) and other.edges.has(other_start + size) { return true }
    }

    false
  }))
}

// A number from outside the span has no pair if the translation repeats it, or if one text runs it
// together with another, and then its digits give it away. Nor has it one if it was rewritten, as
// 6 pm is to 18:00.
pub fn has_outside_number(alignment: Alignment, span: Range, stretch: Range) -> Bool {
  claim result or sureness.has_no_rewritten_number(alignment, span, stretch)

  Alignment { original, translation, pairing } = alignment
  var unpaired = List<Run>()
  for at in stretch.start..stretch.end {
    invariant not (unpaired.is_empty()
      and sureness.has_loose_number(alignment, Range { ..stretch, end: at }))

    word = translation.words[at]
    if word.kind == :number and pairing.owners.translation[at] is none {
      unpaired.push(Run(word, translation.text))
    }
  }

  if unpaired.is_empty() { return false }

  // A word of the span may have become the number, as "two" does.
  may_be_own = not alignment.unpaired_in(span).is_empty()
  (first, last) = (original.words[span.start].sentence, original.words[span.end - 1].sentence)
  for at, word in original.words {
    if word.kind != :number or span.start <= at < span.end { continue }
    is_near = first <= word.sentence <= last
    if pairing.owners.original[at] is none and (is_near or not may_be_own) { return true }
    outside = Run(word, original.text)
    if unpaired.any(run => run.may_share_number(outside)) { return true }
  }

  false
}
