// Builds the two CSV files that a run writes.
part proofs/reports

import csv
import system
import ./carry { Carried, Verdict }
import ./decisions { Decisions, Spot }
import ./glossary { Glossary }
import ./inputs { Notice, NoticeRow, SetAside }
import ./review_cells
import ./sheets { Sheet }

data ReviewRow {
  id: Text,
  span: Size,  // counted from 1, in the order in which the spans open
  mark: Text,
  status: Text,
  original: Text,
  translation: Text,
  reason: Text,
  decision: Text,
}

fn ReviewRow.cells(self) -> List<Text> {
  [@id, "{@span}", @mark, @status, @original, @translation, @reason, @decision]
}

pub data Reports { marked: Text, review: Text, tally: Tally }

// Each span is counted once. `approved` and `dropped` are those that a decision settled.
pub data Tally {
  sure: Size = 0,
  weak: Size = 0,
  unplaced: Size = 0,
  approved: Size = 0,
  dropped: Size = 0,
  set_aside: Size = 0,  // This counts notices.
}

fn Tally.add(edit self, verdict: Verdict) {
  if verdict.needs_review() {
    if verdict.outcome is :placed(_) { @weak += 1 } else { @unplaced += 1 }
  } else if verdict.outcome == :dropped {
    @dropped += 1
  } else if verdict.review_state is :decided(_) {
    @approved += 1
  } else {
    @sure += 1
  }
}

const clash_reason = "its decision doesn't nest with an earlier span's"

fn reason_for(verdict: Verdict) -> Text {
  if verdict.review_state is :decided(:ok(_)) { return clash_reason }
  var reasons: List<Str> = match verdict.outcome {
    :placed(_) => verdict.doubts.map(doubt => doubt.message)
    :no_pair => ["none of its words has a pair"]
    :no_room => ["it wouldn't nest with the other spans"]
    :dropped => ["the reviewer dropped it"]
  }

  if verdict.review_state == :outdated {
    reasons.insert(0, "the translation has changed since its decision")
  }

  reasons.join("; ")
}

fn review_row(notice: Notice, number: Size, verdict: Verdict) -> ReviewRow {
  stretch = if verdict.outcome is :placed(placed) { some(placed) } else { none }
  ReviewRow {
    id: notice.id,
    span: number,
    mark: verdict.span.opening,
    status: if stretch is none { "unplaced" } else { "weak" },
    original: review_cells.show(notice.original.text, verdict.span.range),
    translation: review_cells.show(notice.translation, stretch),
    reason: reason_for(verdict),
    decision: if verdict.outcome == :dropped { "drop" } else { "" },
  }
}

// The span is sure, or its decision was followed.
spec fn is_settled(verdict: Verdict) -> Bool {
  if verdict.review_state is :decided(_) { return verdict.outcome != :no_room }
  verdict.review_state != :outdated and verdict.outcome is :placed(_) and verdict.doubts.is_empty()
}

spec fn is_listed(verdict: Verdict) -> Bool {
  not is_settled(verdict) or verdict.outcome == :dropped
}

spec fn status_of(verdict: Verdict) -> Str {
  if verdict.outcome is :placed(_) { "weak" } else { "unplaced" }
}

fn review_rows(notice: Notice, verdicts: [Verdict]) -> List<ReviewRow> {
  claim result.size == verdicts.count(verdict => is_listed(verdict))
  claim every at, verdict in verdicts {
    not is_listed(verdict) or any row in result {
      row.id == notice.id
        and row.span == at + 1
        and row.status == status_of(verdict)
        and (verdict.review_state is not :decided(:ok(_)) or row.reason == clash_reason)
    }
  }

  var rows = List<ReviewRow>()
  for index, verdict in verdicts {
    if verdict.needs_review() or verdict.outcome == :dropped {
      rows.push(review_row(notice, index + 1, verdict))
    }
  }

  rows
}

pub spec fn flagged_count(tally: Tally) -> Int { tally.weak + tally.unplaced + tally.set_aside }

spec fn listed_count(tally: Tally) -> Int { tally.weak + tally.unplaced + tally.dropped }

fn add_notice(
  edit marked: Sheet,
  edit review: Sheet,
  edit tally: Tally,
  notice: Notice,
  carried: Carried,
) {
  claim marked.rows.size == old marked.rows.size + 1 and (old marked.rows).is_prefix_of(marked.rows)
  claim is_row_for(marked.rows[marked.rows.size - 1], notice, carried)
  claim (old review.rows).is_prefix_of(review.rows)
  claim lists_all_doubtful(review.rows, notice, carried.verdicts)
  claim review.rows.size - listed_count(tally) == old (review.rows.size - listed_count(tally))
  claim tally.weak + tally.unplaced
    == old (tally.weak + tally.unplaced) + carried.verdicts.count(each => not is_settled(each))
  claim tally.set_aside == old tally.set_aside
  claim marked.is_for_people() == (old marked).is_for_people()
  claim review.is_for_people() == (old review).is_for_people()

  rows = review_rows(notice, carried.verdicts)
  needs_review = carried.verdicts.any(verdict => verdict.needs_review())
  marked.add([notice.id, if needs_review { "yes" } else { "no" }, carried.marked])
  spec first = review.rows.size
  for count, row in rows {
    invariant review.rows.size == first + count and (old review.rows).is_prefix_of(review.rows)
    invariant every at in 0..count { are_cells_of(review.rows[first + at], rows[at]) }

    review.add(row.cells())
  }

  for count, verdict in carried.verdicts {
    invariant tally.weak + tally.unplaced
      == old (tally.weak + tally.unplaced)
        + carried.verdicts[..count].count(each => not is_settled(each))
    invariant listed_count(tally)
      == listed_count(old tally) + carried.verdicts[..count].count(each => is_listed(each))

    tally.add(verdict)
  }
}

fn set_aside_row(notice: SetAside, number: Size, span: Spot) -> ReviewRow {
  ReviewRow {
    id: notice.id,
    span: number,
    mark: span.mark,
    status: "unplaced",
    original: review_cells.show(notice.original, span.place),
    translation: review_cells.show(notice.translation, none),
    reason: "its notice was set aside: {notice.error.message}",
    decision: "",
  }
}

fn add_set_aside(edit marked: Sheet, edit review: Sheet, edit tally: Tally, notice: SetAside) {
  claim marked.rows.size == old marked.rows.size + 1 and (old marked.rows).is_prefix_of(marked.rows)
  claim is_row_as_given(marked.rows[marked.rows.size - 1], notice)
  claim (old review.rows).is_prefix_of(review.rows) and lists_all_unplaced(review.rows, notice)
  claim review.rows.size - listed_count(tally) == old (review.rows.size - listed_count(tally))
  claim tally.set_aside == old tally.set_aside + 1
  claim marked.is_for_people() == (old marked).is_for_people()
  claim review.is_for_people() == (old review).is_for_people()

  marked.add([notice.id, "yes", notice.translation])
  for count, span in notice.spans { review.add(set_aside_row(notice, count + 1, span).cells()) }

  tally.unplaced += notice.spans.size
  tally.set_aside += 1
}

// The row of the file has the notice's id, whether it needs review, and its marked translation.
spec fn shows(row: [List<u8>], notice: Notice, carried: Carried) -> Bool {
  flag = if carried.verdicts.all(verdict => is_settled(verdict)) { "no" } else { "yes" }
  row.size == 3
    and row[0] == notice.id.bytes
    and row[1] == flag.bytes
    and row[2] == carried.marked.bytes
}

// Each span that's dropped or isn't settled has a row in the file, with its notice's id, its number
// and its status. If its decision wasn't followed, the row says why.
spec fn shows_all_doubtful(rows: [List<List<u8>>], notice: Notice, verdicts: [Verdict]) -> Bool {
  every at, verdict in verdicts {
    not is_listed(verdict) or any row in rows {
      row.size == 8
        and csv.reads_back_as(row[0], notice.id, true)
        and csv.reads_back_as(row[1], "{at + 1}", true)
        and csv.reads_back_as(row[3], status_of(verdict), true)
        and (verdict.review_state is not :decided(:ok(_))
          or csv.reads_back_as(row[6], clash_reason, true))
    }
  }
}

// The row of the file has the notice's id, says that it needs review, and adds nothing to it.
spec fn shows_as_given(row: [List<u8>], notice: SetAside) -> Bool {
  row.size == 3
    and row[0] == notice.id.bytes
    and row[1] == "yes".bytes
    and row[2] == notice.translation.bytes
}

// Each of the notice's spans has a row in the file, which says that it's unplaced.
spec fn shows_all_unplaced(rows: [List<List<u8>>], notice: SetAside) -> Bool {
  every at in 0..notice.spans.size {
    any row in rows {
      row.size == 8
        and csv.reads_back_as(row[0], notice.id, true)
        and csv.reads_back_as(row[1], "{at + 1}", true)
        and csv.reads_back_as(row[3], "unplaced", true)
    }
  }
}

pub fn build(
  notices: [NoticeRow],
  glossary: Glossary,
  reviewed: Decisions = Decisions(),
) -> Reports {
  // These are the rows that a CSV reader finds, each file's header included.
  spec marked_rows = csv.table_of(result.marked, ',')
  spec listed_rows = csv.table_of(result.review.bytes[3..], ',')
  claim result.review.starts_with("\u{feff}")
  claim csv.is_table(result.marked, ',', system.no_limit)
  claim csv.is_table(result.review.bytes[3..], ',', system.no_limit)

  claim marked_rows.size == 1 + notices.size
  claim listed_rows.size == 1 + listed_count(result.tally)
  claim every at, given in notices {
    if given is :usable(notice) {
      carried = carry.carry(notice.original, notice.translation, glossary, reviewed)
      shows(marked_rows[at + 1], notice, carried)
        and shows_all_doubtful(listed_rows, notice, carried.verdicts)
    }
  }

  claim every at, given in notices {
    if given is :set_aside(notice) {
      shows_as_given(marked_rows[at + 1], notice) and shows_all_unplaced(listed_rows, notice)
    }
  }

  claim result.tally.set_aside == notices.count(given => given is :set_aside(_))
  claim (flagged_count(result.tally) == 0) == every given in notices {
    given is :usable(notice)
      and carry.carry(notice.original, notice.translation, glossary, reviewed).verdicts
        .all(verdict => is_settled(verdict))
  }

  // The translations have to come out unchanged, so only the review is escaped for spreadsheets.
  var marked = Sheet.for_programs()
  var review = Sheet.for_people([:words, :general, :words, :words, :words, :words, :words, :words])
  var tally = Tally {}
  marked.add(["id", "needs_review", "translation"])
  review.add(["id", "span", "mark", "status", "original", "translation", "reason", "decision"])
  for count, given in notices {
    invariant marked.rows.size == count + 1 and review.rows.size == listed_count(tally) + 1
    invariant not marked.is_for_people() and review.is_for_people()
    invariant every at in 0..count {
      if notices[at] is :usable(notice) {
        done = carry.carry(notice.original, notice.translation, glossary, reviewed)
        is_row_for(marked.rows[at + 1], notice, done)
          and lists_all_doubtful(review.rows, notice, done.verdicts)
      }
    }

    invariant every at in 0..count {
      if notices[at] is :set_aside(notice) {
        is_row_as_given(marked.rows[at + 1], notice) and lists_all_unplaced(review.rows, notice)
      }
    }

    invariant tally.set_aside == notices[..count].count(each => each is :set_aside(_))
    invariant (flagged_count(tally) == 0) == every at in 0..count {
      notices[at] is :usable(notice)
        and carry.carry(notice.original, notice.translation, glossary, reviewed).verdicts
          .all(verdict => is_settled(verdict))
    }

    match given {
      :usable(notice) => {
        carried = carry.carry(notice.original, notice.translation, glossary, reviewed)
        add_notice(edit marked, edit review, edit tally, notice, carried)
      }
      :set_aside(notice) => add_set_aside(edit marked, edit review, edit tally, notice)
    }
  }

  // Without a byte-order mark, Excel garbles every language but English.
  Reports { marked: marked.into_text(), review: "\u{feff}{review.into_text()}", tally }
}
