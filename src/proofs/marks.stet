// Shows that a reader's stack of open spans follows the writer's.
part of marks

spec fn as_found(insertions: [Insertion]) -> [FoundTag] {
  insertions.map(each => FoundTag { at: each.at, text: each.tag.bytes })
}

// The tags so far open these spans, and close all but those that `closings` is for.
spec fn is_partly_written(insertions: [Insertion], closings: [Insertion], spans: [Span]) -> Bool {
  reading.read(as_found(insertions)) is some(found)
    and found.spans.size == spans.size
    and found.open.size == closings.size
    and (every depth, at in found.open {
      0 <= at < spans.size and as_found(closings)[depth] == spans[at].closing_found()
    })
    and every at, span in spans {
      found.spans[at].opening == span.opening_found()
        and (found.open.has(at) or found.spans[at].closing == span.closing_found())
    }
}

proof fn reads_one_more(insertions: [Insertion], next: Insertion) {
  claim if reading.read(as_found(insertions)) is some(found) {
    reading.read(as_found(insertions + [next]))
      == reading.after_tag(found, FoundTag { at: next.at, text: next.tag.bytes })
  }
}

proof fn closes_last(insertions: [Insertion], closings: [Insertion], spans: [Span]) {
  require closings.size > 0, is_partly_written(insertions, closings, spans)
  claim is_partly_written(
    insertions + [closings[closings.size - 1]],
    closings[..closings.size - 1],
    spans,
  )

  reads_one_more(insertions, closings[closings.size - 1])
}

proof fn opens_next(
  insertions: [Insertion],
  closings: [Insertion],
  spans: [Span],
  span: Span,
  opening: Insertion,
  closing: Insertion,
) {
  require is_partly_written(insertions, closings, spans)
  require as_found([opening, closing]) == [span.opening_found(), span.closing_found()]
  claim is_partly_written(insertions + [opening], closings + [closing], spans + [span])
}

// The tags so far open these spans, and close all but the `open` ones.
spec fn is_partly_read(tags: [FoundTag], spans: [Span], open: [Size]) -> Bool {
  reading.read(tags) is some(found)
    and found.spans.size == spans.size
    and found.open.size == open.size
    and (every depth, at in found.open { at == open[depth] })
    and every at, span in spans {
      found.spans[at].opening == span.opening_found()
        and (found.open.has(at)
          or (found.spans[at].closing is some(closing) and closing.at == span.range.end))
    }
}
