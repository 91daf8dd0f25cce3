import ./helpers { glossary_of }
import ./inputs

fn reports_for(rows: Str, decided: Str = "") -> Reports {
  build(
    inputs.read_notices("id,original,translation\n{rows}", keep_going: true),
    glossary_of("shoes=zapatos"),
    Decisions(inputs.read_decisions("mark,original,translation,decision\n{decided}")),
  )
}

fn listed(reports: Reports) -> List<Text> {
  csv.rows(reports.review, ',')[1..].map(row => row.join(","))
}

test "weak and unplaced spans are listed, and their notices are flagged" {
  reports = reports_for("""
    n1,Call <b>000</b>,Llame al 000
    n2,<b>Go</b> in <b>sturdy shoes</b>,Zapatos fuertes
    n3,<a>1 2</a> <a>3</a>,1 3 2
    n4,No spans,Nada
    """)
  expect reports.marked.lines() == [
    "id,needs_review,translation",
    "n1,no,Llame al <b>000</b>",
    "n2,yes,<b>Zapatos fuertes</b>",
    "n3,yes,<a>1 3 2</a>",
    "n4,no,Nada",
  ]
  expect reports.review.starts_with("\u{feff}")
  expect csv.rows(reports.review, ',').map(row => row.join(",")) == [
    "id,span,mark,status,original,translation,reason,decision",
    "n2,1,<b>,unplaced,⟦Go⟧ in sturdy shoes,Zapatos fuertes,none of its words has a pair,",
    "n2,2,<b>,weak,Go in ⟦sturdy shoes⟧,⟦Zapatos fuertes⟧,words with no pair leave its edges unsure,",
    "n3,1,<a>,weak,⟦1 2⟧ 3,⟦1 3 2⟧,it takes in words from outside the span,",
    "n3,2,<a>,unplaced,1 2 ⟦3⟧,'1 3 2,it wouldn't nest with the other spans,",
  ]
  expect reports.tally == Tally { sure: 1, weak: 2, unplaced: 2 }
}

test "a settled span needs no review, and is listed only if it was dropped" {
  reports = reports_for(
    "n1,<b>Go</b> in <a>shoes</a>,Vaya con zapatos",
    "<b>,⟦Go⟧ in shoes,⟦Vaya⟧ con zapatos,ok\n<a>,Go in ⟦shoes⟧,Vaya con ⟦zapatos⟧,DROP",
  )
  expect reports.marked.ends_with("n1,no,<b>Vaya</b> con zapatos\n")
  expect listed(reports)
    == ["n1,2,<a>,unplaced,Go in ⟦shoes⟧,Vaya con zapatos,the reviewer dropped it,drop"]
  expect reports.tally == Tally { approved: 1, dropped: 1 }
}

test "the review says why a decision wasn't followed" {
  reports = reports_for(
    "n1,<a>Go</a> in <a>shoes</a>,Vaya con zapatos",
    "<a>,Go in ⟦shoes⟧,Vaya con ⟦zapatos⟧,ok\n<a>,⟦Go⟧ in shoes,⟦Vaya con zapatos⟧,ok",
  )
  expect reports.marked.ends_with("n1,yes,<a>Vaya con zapatos</a>\n")
  expect listed(reports) == [
    "n1,2,<a>,unplaced,Go in ⟦shoes⟧,Vaya con zapatos,its decision doesn't nest with an earlier span's,",
  ]
  expect reports.tally == Tally { unplaced: 1, approved: 1 }
}

test "a span whose translation has changed is matched as usual, and always needs review" {
  reports = reports_for(
    "n1,<b>Go</b> in <a>shoes</a>,Vaya con zapatos",
    "<b>,⟦Go⟧ in shoes,⟦Ande⟧ con zapatos,ok\n<a>,Go in ⟦shoes⟧,Ande con zapatos,drop",
  )
  changed = "the translation has changed since its decision"
  expect reports.marked.ends_with("n1,yes,Vaya con <a>zapatos</a>\n")
  expect listed(reports) == [
    "n1,1,<b>,unplaced,⟦Go⟧ in shoes,Vaya con zapatos,{changed}; none of its words has a pair,",
    "n1,2,<a>,weak,Go in ⟦shoes⟧,Vaya con ⟦zapatos⟧,{changed},",
  ]
  expect reports.tally == Tally { weak: 1, unplaced: 1 }
}

test "an undecided span that's narrowed for a decision is weak" {
  reports =
    reports_for("n1,<b>1 or 2</b> <b>3</b>,1 y 3 y 2 ya", "<b>,1 or 2 ⟦3⟧,1 y ⟦3 y 2 ya⟧,ok")
  expect reports.marked.ends_with("n1,yes,<b>1</b> y <b>3 y 2 ya</b>\n")
  expect reports.review.contains("it was narrowed")
}

test "a notice that's set aside keeps its row, with its translation as it was given" {
  reports = reports_for("n1,<p>Go</p>,= Vaya \nn2,<b>shoes</b>,zapatos\nn3,Go,<b>Vaya</b> a <X>")
  expect reports.marked.lines()[1..]
    == ["n1,yes,= Vaya ", "n2,no,<b>zapatos</b>", "n3,yes,<b>Vaya</b> a <X>"]
  expect listed(reports).is_empty() and reports.tally == Tally { sure: 1, set_aside: 2 }
}

test "the spans of a notice that's set aside are unplaced, whichever text is at fault" {
  reports = reports_for("""
    n1,<b>Go in <a>shoes</a></b>,Vaya a <X>
    n2,<p><b>shoes</b> <a>now,zapatos
    """)
  in_translation = "its notice was set aside: the translation has a < that starts a tag"
  in_original = "its notice was set aside: in the original, <p> isn't <b>, <strong> or <a>"
  expect listed(reports) == [
    "n1,1,<b>,unplaced,⟦Go in shoes⟧,Vaya a <X>,{in_translation},",
    "n1,2,<a>,unplaced,Go in ⟦shoes⟧,Vaya a <X>,{in_translation},",
    "n2,1,<b>,unplaced,<p>⟦<b>⟧shoes</b> <a>now,zapatos,{in_original},",
    "n2,2,<a>,unplaced,<p><b>shoes</b> ⟦<a>⟧now,zapatos,{in_original},",
  ]
  expect reports.tally == Tally { unplaced: 4, set_aside: 2 }
}

test "no decision is used on a notice that's set aside, and the review says why" {
  decided = each("<b>,⟦Go⟧,⟦Vaya⟧ a <X>,ok", "<b>,⟦Go⟧,Vaya a <X>,drop")
  expect reports_for("n1,<b>Go</b>,Vaya a <X>", decided) == reports_for("n1,<b>Go</b>,Vaya a <X>")
}

table Piece | text: Str {
  span      | "<b>shoes</b>"
  unpaired  | "<a>Go</a>"
  word      | "zapatos"
  unclosed  | "<b>"
  unopened  | "</b>"
  unknown   | "<X>"
  broken    | "<a é=\""
  awkward   | ",\r\n'="
}

// Each of a notice's texts is a few pieces. Ids and texts are often the same as another's.
data Draft { id: Bool, original: [Piece?; 3], translation: [Piece?; 2] }

fn reports_of(drafts: [Draft]) -> Reports {
  var writer = csv.Writer.for_programs(',')
  for draft in drafts {
    writer.write_row(["{draft.id}", joined(draft.original), joined(draft.translation)])
  }

  reports_for(writer.take_text(), "<a>,⟦Go⟧,⟦zapatos⟧,ok\n<b>,⟦shoes⟧,<X>,drop")
}

fn joined(pieces: [Piece?]) -> Text { pieces.map(piece => piece?.text else "").join("") }

test "each notice comes out in both files as it would alone" (drafts: List<Draft>) {
  var expected = reports_of([])
  for draft in drafts {
    alone = reports_of([draft])
    expected.marked.add(alone.marked.cut('\n').1 else panic("there's a header"))
    expected.review.add(alone.review.cut('\n').1 else panic("there's a header"))
    if alone.tally.set_aside == 1 {
      expect csv.rows(alone.marked, ',')[1..] == [["{draft.id}", "yes", joined(draft.translation)]]
    }
  }

  together = reports_of(drafts)
  expect together.marked == expected.marked and together.review == expected.review
}

test "a formula is escaped in the review, and left alone in the translation" {
  reports = reports_for("n1,=A1 <b>go</b>,=A1")
  expect reports.marked.ends_with("n1,yes,=A1\n")
  expect reports.review.contains("'=A1 ⟦go⟧")
}

test "an id that a spreadsheet would change is escaped in the review" {
  reports = reports_for("007,<b>go</b>,ya")
  expect csv.rows(reports.review, ',')[1][..2] == ["'007", "1"]
}

test "the review shows the whole texts, however long" {
  long = "水".repeat(1_000)
  reports = reports_for("n1,{long}<b>no 5</b>{long}<b>go</b>,{long}. 5. {long}")
  expect csv.rows(reports.review, ',')[1..].map(row => (row[4], row[5])) == [
    ("{long}⟦no 5⟧{long}go", "{long}. ⟦5⟧. {long}"),
    ("{long}no 5{long}⟦go⟧", "{long}. 5. {long}"),
  ]
}
