// Carries the spans of one original onto its translation.
import ./anchors { Alignment }
import ./edges
import ./glossary { Glossary }
import ./marks { Marked, PlainText, Span }
import ./pairs { Match }
import ./placement { Outcome, Request }
import ./punctuation
import ./ranges { Range }
import ./words { Passage }

// There's one outcome for each span of the original.
pub data Carried { marked: Text, outcomes: List<Outcome> }

fn align(original: Marked, translation_text: Str, glossary: Glossary) -> Alignment {
  passage = Passage(original.text)
  translation = Passage(translation_text)
  spans = original.spans.map(span => passage.words_in(span.range))
  pairing = pairs.pair_words(passage, translation, glossary, spans)
  Alignment { original: passage, translation, pairing }
}

fn pairs_in_bytes(alignment: Alignment) -> List<Match> {
  alignment.pairing.pairs.map(pair => Match {
    original: alignment.original.bytes_of(pair.words.original),
    translation: alignment.translation.bytes_of(pair.words.translation),
  })
}

fn with_punctuation(alignment: Alignment, span: Span, stretch: Range) -> Range {
  Alignment { original, translation, .. } = alignment
  worded = original.bytes_of(original.words_in(span.range))
  punctuation.include(
    translation.text,
    translation.bytes_of(stretch),
    leading: original.text[min(span.range.start, worded.start)..worded.start],
    trailing: original.text[worded.end..max(span.range.end, worded.end)],
  )
}

// Lists the best stretch, and then narrower ones in case other spans are in its way.
fn propose(alignment: Alignment, span: Span) -> List<Range> {
  anchored = alignment.anchor(alignment.original.words_in(span.range)) else return []
  var stretches: List<Range> = [edges.widen(alignment, anchored), anchored.core]
  stretches.append(alignment.unbroken_runs(anchored).sorted_by(run => -run.size()))
  stretches.flat_map(stretch => [
    with_punctuation(alignment, span, stretch),
    alignment.translation.bytes_of(stretch),
  ])
}

fn placed_spans(spans: [Span], outcomes: [Outcome]) -> List<Span> {
  var placed = List<Span>()
  for index, span in spans {
    if outcomes[index] is :placed(_, stretch) { placed.push(Span { ..span, range: stretch }) }
  }

  placed
}

pub fn carry(original: Marked, translation: PlainText, glossary: Glossary) -> Carried {
  alignment = align(original, translation, glossary)
  requests = original.spans.map(span => Request { span, stretches: propose(alignment, span) })
  outcomes = placement.decide(requests, pairs_in_bytes(alignment))
  Carried { marked: marks.render(translation, placed_spans(original.spans, outcomes)), outcomes }
}
