// Writes a CSV file, and keeps track for the claims of which rows a reader will find in it.
import csv
import system

pub type Sheet { writer: csv.Writer, pub readonly rows: ProofOnly<List<List<Text>>> }
  claim @writer.separator_byte() == ',' and csv.has_valid_row_sizes(@rows)
  claim csv.is_written_table(@writer.pending_text(), @rows, ',', @writer.escapes_formulas())

pub spec fn Sheet.is_for_people(self) -> Bool { @writer.escapes_formulas() }

// A row of a file has these cells. In a file for people, a ' may keep one from being a formula.
pub spec fn has_cells(found: [List<u8>], cells: [Text], is_for_people: Bool) -> Bool {
  found.size == cells.size
    and every at, cell in cells { csv.reads_back_as(found[at], cell, is_for_people) }
}

// Every cell is written unchanged.
pub fn Sheet.for_programs() -> Sheet {
  claim result.rows == [] and not result.is_for_people()

  Sheet { writer: csv.Writer.for_programs(',', line_ending: :lf), rows: proof_only([]) }
}

// Cells are escaped for a spreadsheet.
pub fn Sheet.for_people(columns: [csv.ColumnFormat]) -> Sheet {
  claim result.rows == [] and result.is_for_people()

  Sheet { writer: csv.Writer.for_people(',', columns, line_ending: :lf), rows: proof_only([]) }
}

pub fn Sheet.add(edit self, cells: [Text]) {
  require not cells.is_empty()
  claim @rows == old @rows + [cells] and @is_for_people() == (old self).is_for_people()

  spec before = @writer.pending_text()
  @writer.write_row(cells)
  proof csv.written_table_grows(
    @writer.pending_text(),
    before,
    @rows + [cells],
    @rows.size,
    @writer,
  )
  @rows = proof_only(@rows + [cells])
}

pub fn Sheet.into_text(take self) -> Text {
  claim csv.is_table(result, ',', system.no_limit)
  claim csv.table_of(result, ',').size == (old self).rows.size
  claim every at, cells in (old self).rows {
    has_cells(csv.table_of(result, ',')[at], cells, (old self).is_for_people())
  }

  proof csv.written_table_reads_back(@writer.pending_text(), @rows, ',', @is_for_people())
  var writer = take @writer
  writer.take_text()
}
