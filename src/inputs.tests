const header = "id,original,translation\n"

test "columns are found by name, as a spreadsheet writes them" {
  notices =
    read_notices("\u{feff}Translation,notes, ID,original\r\n\" a,\r\n\"\"b\",x,n1,<b>Go</b>\r\n")
  expect notices is [:usable(notice)]
    and (notice.id, notice.original.text, notice.translation) == ("n1", "Go", " a,\r\n\"b")
}

test "a mistake in a notice is reported with its line" {
  expect read_notices("{header}1,\"a\nb\",c\n2,<b>Go,Vaya\n") fails InputError {
    line: 4,
    message: "in the original, <b> is never closed",
  }

  expect read_notices("{header}1,Go,<b>Vaya</b>\n") fails InputError {
    line: 2,
    message: "the translation has a < that starts a tag",
  }

  expect read_notices("{header}1,Go,Vaya,ya\n") fails InputError { line: 2, .. }
}

test "a notice is set aside with the very mistake that would have refused the run" {
  row = each("<p>Go,a", "<b>Go,a", "Go</b>,a", "<a><a>Go,a", "Go <b,a", "Go,<X>", "<p>,<X>")
  text = "{header}1,\"a\nb\",c\n2,{row}\n3,Go,Vaya\n"
  var refusal: InputError? = none
  _ = read_notices(text) catch error { refusal = error }
  expect read_notices(text, keep_going: true) is [:usable(_), :set_aside(notice), :usable(_)]
    and notice.error == refusal
}

test "the first mistake is the one that's reported, and only tags can be set aside" {
  text = "{header}1,<p>,<X>\n2,{each("Go", "Go,Vaya,ya", "\"Go,Vaya")}\n"
  expect read_notices(text) fails InputError {
    line: 2,
    message: "in the original, <p> isn't <b>, <strong> or <a>",
  }

  expect read_notices(text, keep_going: true) fails InputError { line: 3, .. }
}

test "a file needs its header, even if it has no rows" {
  expect read_notices(header).is_empty()
  expect read_notices("") fails InputError { line: 1, message: "there's no column called id" }
  expect read_glossary("water,agua\n") fails InputError {
    line: 1,
    message: "there's no column called original",
  }
}

test "a glossary entry needs both sides" {
  expect read_glossary("original,translation\nwater,agua\nfire,\n") fails InputError {
    line: 3,
    message: "an entry needs a word in each language",
  }
}

fn decisions_in(rows: Str) -> List<Decision> {
  read_decisions("mark,original,translation,decision\n{rows}")
}

fn expect_refused(row: Str, message: Text) {
  var refusal: InputError? = none
  _ = decisions_in("<b>,⟦Go⟧,⟦Vaya⟧,ok\n{row}\n") catch error { refusal = error }
  expect refusal == InputError { line: 3, message }
}

test "a decision is read in any case, and with any spaces around it" {
  dropped = Decision {
    original: "Go now",
    spot: Spot { mark: "<b>", place: Range { start: 3, end: 6 } },
    translation: "Vaya ya",
    action: :drop,
  }

  expect decisions_in("<b>,Go ⟦now⟧,Vaya ⟦ya⟧,{each("ok", " OK ", "\u{3000}Ok\u{a0}")}")
    == [Decision { ..dropped, action: :ok(Range { start: 5, end: 7 }) }]
  expect decisions_in("<b>,Go ⟦now⟧,{each("Vaya ya", "⟦Vaya⟧ ya", "Vaya⟦⟧ ya")},Drop") == [dropped]
}

test "a row with no decision is skipped, whatever else is in it" {
  expect decisions_in("<b>,⟧Go,⟦⟦Vaya,\n,,,\n<b>,⟦Go⟧,⟦Vaya⟧, \n").is_empty()
}

test "a mark loses its guard too" {
  expect decisions_in(`"<a href=x,'=y>",⟦Go⟧,Vaya,drop`)[0].spot.mark == "<a href=x,=y>"
}

test "any other decision is refused" {
  word = each("maybe", "okay", "o k", "ok.", "'ok")
  expect_refused("<b>,⟦Go⟧,⟦Vaya⟧,{word}", "a decision has to be ok, drop or empty")
}

test "brackets have to be one pair, and only a dropped span's translation may have none" {
  bad = each("a", "⟦a", "a⟧", "⟧a⟦", "⟦a⟧⟦b⟧")
  needs_pair = "needs exactly one ⟦ and one later ⟧"
  expect_refused("<b>,{bad},⟦Vaya⟧,{each("ok", "drop")}", "the original {needs_pair}")
  expect_refused("<b>,⟦Go⟧,{bad},ok", "the translation {needs_pair}")
  if bad != "a" {
    expect_refused("<b>,⟦Go⟧,{bad},drop", "the translation has brackets, but not one pair")
  }
}

test "the brackets of an ok have to hold something" {
  blank = each("a⟦⟧b", "a⟦ ⟧b", "a⟦\u{a0}\u{3000}⟧b", "⟦'⟧- a")
  expect_refused("<b>,⟦Go⟧,{blank},ok", "the brackets hold nothing but white space")
}

test "they may part a word, but not a letter from its accent" {
  parted = each("⟦aqui⟧\u{301}", "e⟦\u{301}l⟧", "⟦e\u{323}⟧\u{302}", "⟦क⟧ि", "⟦ก⟧ำ", "⟦ل⟧\u{64e}")
  expect_refused("<b>,⟦Go⟧,{parted},ok", "a bracket parts a letter from its accent")
  for whole in ["⟦Lléve⟧lo", "⟦e\u{301}⟧l", "⟦کتاب⟧\u{200c}ها", "⟦\u{301}a⟧"] {
    expect decisions_in("<b>,⟦Go⟧,{whole},ok").size == 1
  }
}
