// Builds the two CSV files that a run writes.
import unicode
import ./carry { Verdict }
import ./glossary { Glossary }
import ./inputs { Notice }
import ./ranges { Range }
import ./sheets { Sheet }

// How much of the text the reviewer sees on each side of a span.
const context_bytes = 60

data ReviewRow {
  id: Text,
  span: Size,  // counted from 1, in the order in which the spans open
  mark: Text,
  status: Text,
  original: Text,
  translation: Text,
  reason: Text,
}

fn ReviewRow.cells(self) -> List<Text> {
  [@id, "{@span}", @mark, @status, @original, @translation, @reason]
}

pub data Reports { marked: Text, review: Text, tally: Tally }

pub data Tally { sure: Int = 0, weak: Int = 0, unplaced: Int = 0 }

fn Tally.add(edit self, verdict: Verdict) {
  if verdict.outcome is not :placed(_) {
    @unplaced += 1
  } else if verdict.needs_review() {
    @weak += 1
  } else {
    @sure += 1
  }
}

fn excerpt(text: Str, range: Range) -> Text {
  start = unicode.grapheme_start(text, max(range.start - context_bytes, 0))
  end = unicode.grapheme_start(text, range.end + context_bytes)
  before = if start > 0 { "…" } else { "" }
  after = if end < text.size { "…" } else { "" }
  "{before}{text[start..range.start]}⟦{range.of_text(text)}⟧{text[range.end..max(end, range.end)]}{after}"
}

fn review_row(notice: Notice, number: Size, verdict: Verdict) -> ReviewRow {
  unplaced = ReviewRow {
    id: notice.id,
    span: number,
    mark: verdict.span.opening,
    status: "unplaced",
    original: excerpt(notice.original.text, verdict.span.range),
    translation: "",
    reason: "none of its words has a pair",
  }

  match verdict.outcome {
    :no_pair => unplaced
    :no_room => ReviewRow { ..unplaced, reason: "it wouldn't nest with the other spans" }
    :placed(stretch) => ReviewRow {
      ..unplaced,
      status: "weak",
      translation: excerpt(notice.translation, stretch),
      reason: verdict.doubts.map(doubt => doubt.message).join("; "),
    }
  }
}

spec fn is_listed_if_needed(
  rows: [ReviewRow],
  notice: Notice,
  number: Int,
  verdict: Verdict,
) -> Bool {
  is_placed = verdict.outcome is :placed(_)
  status = if is_placed { "weak" } else { "unplaced" }
  (is_placed and verdict.doubts.is_empty())
    or rows.any(row => row.id == notice.id and row.span == number and row.status == status)
}

fn review_rows(notice: Notice, verdicts: [Verdict]) -> List<ReviewRow> {
  claim every at in 0..verdicts.size { is_listed_if_needed(result, notice, at + 1, verdicts[at]) }

  var rows = List<ReviewRow>()
  for index, verdict in verdicts {
    if verdict.needs_review() { rows.push(review_row(notice, index + 1, verdict)) }
  }

  rows
}

pub fn build(notices: [Notice], glossary: Glossary) -> Reports {
  // The translations have to come out unchanged, so only the review is escaped for spreadsheets.
  var marked = Sheet.for_programs()
  var review = Sheet.for_people([:words, :general, :words, :words, :words, :words, :words])
  var tally = Tally {}
  marked.add(["id", "needs_review", "translation"])
  review.add(["id", "span", "mark", "status", "original", "translation", "reason"])
  for notice in notices {
    carried = carry.carry(notice.original, notice.translation, glossary)
    rows = review_rows(notice, carried.verdicts)
    marked.add([notice.id, if rows.is_empty() { "no" } else { "yes" }, carried.marked])
    for row in rows { review.add(row.cells()) }
    for verdict in carried.verdicts { tally.add(verdict) }
  }

  // Without a byte-order mark, Excel garbles every language but English.
  Reports { marked: marked.into_text(), review: "\u{feff}{review.into_text()}", tally }
}
