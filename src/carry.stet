// Carries the spans of one original onto its translation.
import ./anchors { Alignment }
import ./decisions { Decisions, ReviewState }
import ./doubts { Doubt }
import ./edges
import ./glossary { Glossary }
import ./marks { Marked, PlainText, Span }
import ./numbers_and_codes
import ./pairs { Match }
import ./placement { Outcome, Request }
import ./punctuation
import ./ranges { Range }
import ./reading
import ./removal
import ./sureness

// What became of one span of the original. Only a span that the program placed can have doubts.
pub data Verdict { span: Span, review_state: ReviewState, outcome: Outcome, doubts: List<Doubt> }

pub fn Verdict.needs_review(self) -> Bool {
  match @review_state {
    :undecided => @outcome is not :placed(_) or not @doubts.is_empty()
    :outdated => true
    :decided(_) => @outcome == :no_room
  }
}

pub data Carried { marked: Text, verdicts: List<Verdict> }

fn align(original: Marked, translation_text: Str, glossary: Glossary) -> Alignment {
  claim result.original.text == original.text and result.translation.text == translation_text
  claim every pair in result.pairing.pairs {
    pair.words.is_genuine(result.original, result.translation, glossary)
  }

  (passage, translation) = numbers_and_codes.read_passages(
    original.text,
    original.spans.map(span => span.range),
    translation_text,
  )
  spans = original.spans.map(span => passage.words_in(span.range))
  pairing = pairs.pair_words(passage, translation, glossary, spans)
  Alignment { original: passage, translation, pairing }
}

// The bytes are those of a word of the original, and of its pair's whole translation.
spec fn is_paired_word(bytes: Match, alignment: Alignment) -> Bool {
  Alignment { original, translation, pairing } = alignment
  any pair in pairing.pairs {
    Match { original: from, translation: to } = pair.words
    to.start < to.end <= translation.words.size
      and bytes.translation.start == translation.words[to.start].range.start
      and bytes.translation.end == translation.words[to.end - 1].range.end
      and any at, word in original.words {
        from.start <= at < from.end and word.range == bytes.original
      }
  }
}

// Lists each word of a phrase by itself, so that the space between two isn't evidence.
fn pairs_in_bytes(alignment: Alignment) -> List<Match> {
  claim every each in result { is_paired_word(each, alignment) }
  claim every pair in alignment.pairing.pairs {
    every at, word in alignment.original.words {
      if sureness.is_among(at, pair.words.original) {
        result.any(each => each.original == word.range)
      }
    }
  }

  Alignment { original, translation, pairing } = alignment
  var matches = List<Match>()
  for at, word in original.words {
    pair = pairing.pairs[pairing.owners.original[at] else continue]
    matches.push(Match {
      original: word.range,
      translation: translation.bytes_of(pair.words.translation),
    })
  }

  matches
}

// Lists the best stretch, and then narrower ones in case other spans are in its way.
fn propose(alignment: Alignment, span: Span) -> List<Range> {
  anchored = alignment.anchor(alignment.original.words_in(span.range)) else return []
  var stretches: List<Range> = [edges.widen(alignment, anchored), anchored.core]
  stretches.append(alignment.unbroken_runs(anchored).sorted_by(run => -run.size()))
  stretches.flat_map(stretch => [
    punctuation.extend(alignment, span, stretch),
    alignment.translation.bytes_of(stretch),
  ])
}

spec fn is_safe_if_sure(verdict: Verdict, alignment: Alignment) -> Bool {
  if verdict.review_state is not :decided(_)
      and verdict.outcome is :placed(stretch)
      and verdict.doubts.is_empty() {
    own_words = alignment.original.words_in(verdict.span.range)
    marked_words = alignment.translation.words_in(stretch)
    sureness.keeps_vital_words(alignment, verdict.span.range, stretch)
      and sureness.has_only_own_numbers(alignment, own_words, marked_words)
      and sureness.has_no_rewritten_number(alignment, own_words, marked_words)
  }
}

fn judge(alignment: Alignment, span: Span, review_state: ReviewState, outcome: Outcome) -> Verdict {
  claim result.span == span and result.review_state == review_state and result.outcome == outcome
  claim is_safe_if_sure(result, alignment)

  verdict = Verdict { span, review_state, outcome, doubts: [] }
  if review_state is :decided(_) { return verdict }
  :placed(stretch) = outcome else return verdict
  marked_words = alignment.translation.words_in(stretch)

  // The doubts are about whole words, so they would miss half a number.
  if not stretch.contains(alignment.translation.bytes_of(marked_words)) {
    panic("a stretch cuts no word")
  }

  found = doubts.doubts_about(alignment, alignment.original.words_in(span.range), marked_words)
  Verdict { ..verdict, doubts: found }
}

fn Verdict.placed_span(self) -> Span? {
  :placed(stretch) = @outcome else return none
  Span { ..@span, range: stretch }
}

// Each placed span's own tags, on its stretch.
spec fn marks_for(verdicts: [Verdict]) -> [Span] {
  verdicts.filter_map(verdict => match verdict.outcome {
    :placed(stretch) => some(Span { ..verdict.span, range: stretch })
    :no_pair | :no_room | :dropped => none
  })
}

// Some words of the span have a real counterpart in the stretch.
spec fn has_evidence(alignment: Alignment, glossary: Glossary, span: Span, stretch: Range) -> Bool {
  Alignment { original, translation, pairing } = alignment
  any pair in pairing.pairs {
    Match { original: from, translation: to } = pair.words
    pair.words.is_genuine(original, translation, glossary)
      and (any at in from.start..from.end { original.words[at].range.overlaps(span.range) })
      and stretch.start <= translation.words[to.start].range.start
      and translation.words[to.end - 1].range.end <= stretch.end
  }
}

spec fn has_paired_word(alignment: Alignment, span: Span) -> Bool {
  any pair in alignment.pairing.pairs {
    any at, word in alignment.original.words {
      sureness.is_among(at, pair.words.original) and word.range.overlaps(span.range)
    }
  }
}

// The reviewer placed an earlier span where the one at `at` can't have this stretch.
spec fn clashes(verdicts: [Verdict], at: Int, stretch: Range) -> Bool {
  any earlier in 0..at {
    verdicts[earlier].outcome is :placed(taken)
      and verdicts[earlier].review_state == :decided(:ok(taken))
      and not placement.nest_properly(verdicts[earlier].span, taken, verdicts[at].span, stretch)
  }
}

pub fn carry(
  original: Marked,
  translation: PlainText,
  glossary: Glossary,
  reviewed: Decisions = Decisions(),
) -> Carried {
  claim removal.without_tags(result.marked) == translation.bytes

  // A reader of the marked text finds the placed spans, and nothing else.
  claim marks.are_tags_of(
    reading.tags_in(result.marked),
    marks.in_opening_order(marks_for(result.verdicts)),
  )

  // Every span has its own verdict.
  claim result.verdicts.size == original.spans.size
  claim every at in 0..original.spans.size { result.verdicts[at].span == original.spans[at] }

  // A span gets the last decision that was made on these very texts, and no other.
  claim every verdict in result.verdicts {
    decisions.is_state_of(
      verdict.review_state, reviewed.rows, original.text, verdict.span, translation,
    )
  }

  // That decision is followed exactly, unless it can't nest with an earlier one.
  claim every at, verdict in result.verdicts {
    match verdict.review_state {
      :decided(:ok(chosen)) => verdict.outcome
        == if clashes(result.verdicts, at, chosen) { :no_room } else { :placed(chosen) }
      :decided(:drop) => verdict.outcome == :dropped
      :undecided | :outdated => verdict.outcome != :dropped
    }
  }

  claim every verdict in result.verdicts {
    if verdict.review_state is not :decided(_) and verdict.outcome is :placed(stretch) {
      has_evidence(align(original, translation, glossary), glossary, verdict.span, stretch)
    }
  }

  // The reviewer is told that a span has no pair only if that's so.
  claim every verdict in result.verdicts {
    if verdict.outcome == :no_pair {
      not has_paired_word(align(original, translation, glossary), verdict.span)
    }
  }

  claim every verdict in result.verdicts {
    is_safe_if_sure(verdict, align(original, translation, glossary))
  }

  claim every later in 0..original.spans.size {
    every earlier in 0..later {
      if result.verdicts[earlier].outcome is :placed(first)
          and result.verdicts[later].outcome is :placed(second) {
        placement.nest_properly(original.spans[earlier], first, original.spans[later], second)
      }
    }
  }

  alignment = align(original, translation, glossary)
  review_states = reviewed.review_states(original, translation)
  requests = List.filled_by(original.spans.size, at => {
    span = original.spans[at]
    Request { span, stretches: propose(alignment, span), review_state: review_states[at] }
  })

  outcomes = placement.decide(requests, pairs_in_bytes(alignment))
  var verdicts = List<Verdict>()
  for index, outcome in outcomes {
    invariant verdicts.size == index
    invariant every at in 0..index {
      verdicts[at].span == original.spans[at]
        and verdicts[at].review_state == review_states[at]
        and verdicts[at].outcome == outcomes[at]
    }

    invariant every verdict in verdicts { is_safe_if_sure(verdict, alignment) }

    verdicts.push(judge(alignment, original.spans[index], review_states[index], outcome))
  }

  placed = verdicts.filter_map(verdict => verdict.placed_span())
  prove placed == marks_for(verdicts)
  Carried { marked: marks.render(translation, placed), verdicts }
}
