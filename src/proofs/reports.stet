// Describes the rows while they're being added, before they're read back from the text.
part of reports

spec fn are_cells_of(cells: [Text], row: ReviewRow) -> Bool {
  cells.size == 8
    and cells[0] == row.id
    and cells[1] == signed_decimal(row.span)
    and cells[3] == row.status
    and cells[6] == row.reason
}

spec fn is_row_for(row: [Text], notice: Notice, carried: Carried) -> Bool {
  flag = if carried.verdicts.all(verdict => is_settled(verdict)) { "no" } else { "yes" }
  row.size == 3 and row[0] == notice.id and row[1] == flag and row[2] == carried.marked
}

spec fn is_row_as_given(row: [Text], notice: SetAside) -> Bool {
  row.size == 3 and row[0] == notice.id and row[1] == "yes" and row[2] == notice.translation
}

spec fn lists_all_doubtful(rows: [List<Text>], notice: Notice, verdicts: [Verdict]) -> Bool {
  every at, verdict in verdicts {
    not is_listed(verdict) or any row in rows {
      row.size == 8
        and row[0] == notice.id
        and row[1] == signed_decimal(at + 1)
        and row[3] == status_of(verdict)
        and (verdict.review_state is not :decided(:ok(_)) or row[6] == clash_reason)
    }
  }
}

spec fn is_unplaced_row(row: [Text], notice: SetAside, number: Int) -> Bool {
  row.size == 8
    and row[0] == notice.id
    and row[1] == signed_decimal(number)
    and row[3] == "unplaced"
}

spec fn lists_all_unplaced(rows: [List<Text>], notice: SetAside) -> Bool {
  every at in 0..notice.spans.size {
    any row in rows { is_unplaced_row(row, notice, at + 1) }
  }
}
