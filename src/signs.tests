// Checks that a number keeps its sign.
import ./helpers { bold_if, expect_sure, expect_weak, verdict_on }
import ./marks

const weather = "expect=esperan; tonight=esta noche; dams=presas; today=hoy; claim=solicite; "
  + "people=personas; must=deben; leave=salir"

const worded = "{weather}; -=bajo cero; %=por ciento; $=dólares; +=o más"

test "a sign that was put into words stays in its span, which is sure once the glossary has it" {
  (original, expected) = each(
    ("Expect <b>-5</b> tonight.", "Se esperan <b>5 bajo cero</b> esta noche."),
    ("Dams are at <b>50%</b> today.", "Las presas están al <b>50 por ciento</b> hoy."),
    ("Claim <b>$180</b> today.", "Solicite <b>180 dólares</b> hoy."),
    ("People <b>65+</b> must leave.", "Las personas de <b>65 o más</b> deben salir."),
  )
  expect_weak(original, expected, weather)
  expect_sure(original, expected, worded)
}

test "a sign that the translation keeps is marked, and is sure" {
  (original, expected) = each(
    ("Dams are at <b>50%</b> today.", "Las presas están al <b>50 %</b> hoy."),
    ("Dams are at <b>50%</b> today.", "Las presas están al <b>%50</b> hoy."),
    ("Claim <b>$180</b> today.", "Solicite <b>180 $</b> hoy."),
    ("Claim <b>$180</b> today.", "Solicite <b>$180</b> hoy."),
    ("Expect <b>-5</b> tonight.", "Se esperan <b>−5</b> esta noche."),
  )
  expect_sure(original, expected, weather)
}

test "a sign that was dropped or changed goes to review, even in a whole clause" {
  (original, expected) = each(
    ("<b>Expect -5 tonight</b>.", "<b>Se esperan 5 esta noche</b>."),
    ("Claim <b>$180</b> today.", "Solicite <b>180</b> hoy."),
    ("<b>Claim $180 today</b>.", "<b>Solicite €180 hoy</b>."),
  )
  expect_weak(original, expected, weather)
}

test "a sign's row leaves alone a hyphen, and a span that has only the number" {
  (original, expected) = each(
    ("Expect <b>COVID-19</b> today.", "Se esperan <b>COVID 19</b> hoy."),
    ("Expect <b>100-200</b> today.", "Se esperan <b>100-200</b> hoy."),
    ("Expect <b>3-5</b> today.", "Se esperan <b>3-5</b> bajo cero hoy."),
    ("Claim $<b>180</b> today.", "Solicite <b>180</b> dólares hoy."),
  )
  expect_sure(original, expected, worded)
}

// Each list has the ways to write one thing. # stands for the number.
const amounts: List<List<Text>> = [
  ["-#", "−#", "–#", "-\u{200e}#"],
  ["+#"],
  ["#+"],
  ["#%", "# %", "%#", "% #", "#％", "#\u{a0}٪", "#\u{200e}%"],
  ["$#", "$ #", "#$", "#\u{202f}$"],
  ["€#", "# €"],
]

test "a signed number is sure just if the translation has the same sign, and then it's marked" {
  (original, frame) = each(
    ("Expect <b>N</b> today.", "Se esperan <b>N</b> hoy."),
    ("<b>Expect N today</b>.", "<b>Se esperan N hoy</b>."),
    ("<b>N</b>", "<b>N</b>"),
  )
  number = each("5", "1,000", "½")
  spellings = each(amounts)
  for spelling in spellings {
    marked = original.replace("N", spelling.replace("#", number))
    for other in amounts.join([]) + ["#", "- #", "#-", "# +", "#  %", "$\n#"] {
      expected = frame.replace("N", other.replace("#", number))
      if spellings.has(other) {
        expect_sure(marked, expected, weather)
      } else {
        expect verdict_on(marked, marks.parse(expected).text, weather).needs_review()
      }
    }
  }
}

test "no currency's sign drops out unnoticed" {
  for code in 0..0x20000 {
    char = Char.of(u32(code)) else continue
    if unicode.category(char) == :currency_symbol {
      expect verdict_on("Claim <b>{char}5</b> today", "Solicite 5 hoy", weather).needs_review()
      expect_sure("Claim <b>{char}5</b> today", "Solicite <b>5 {char}</b> hoy", weather)
    }
  }
}

test "a sign doesn't pair with that of another number" {
  spelling = each(amounts.join([]))
  original = "<b>Expect {spelling.replace("#", "5")} or 7 today</b>."
  expect verdict_on(original, "Se esperan 5 o {spelling.replace("#", "7")} hoy.", weather)
    .needs_review()
}

test "the review says that a sign has no pair" {
  doubts = verdict_on("<b>Expect -5 today</b>.", "Se esperan 5 hoy.", weather).doubts
  expect doubts.map(doubt => doubt.message) == ["a number's sign has no pair"]
}

// Lists each sign with its number.
fn signs_in(text: Str) -> Text {
  found = words.split(text)
  var listed = List<Text>()
  for at, word in found {
    for number in numbers_of(found, at) { listed.push("{word.key}{found[number].key}") }
  }

  listed.join(" ")
}

test "a hyphen or a loose symbol isn't a sign" {
  for text in [
    "COVID-19",
    "100-200",
    "3–5",
    "6-am",
    "6 a.m.-7 p.m.",
    "5- 6",
    "a - 5",
    "5 + 6",
    "3\u{200e}-5",
    "至-5",
  ] {
    expect signs_in(text) == ""
  }

  for text in [
    "$", "$  5", "5\n%", "5° $", "5. $", "5-$", "a.au/5 %", "-13ses.gov.au", "°5", ".5",
  ] {
    expect signs_in(text) == ""
  }
}

test "a sign that touches one number belongs to no other" {
  expect signs_in("5 $10") == "$10"
  expect signs_in("5% 10") == "%5"
  expect signs_in("5 -10") == "-10"
  expect signs_in("$5-$10") == "$5 $10"
  expect signs_in("5+$10") == "+5 $10"
  expect verdict_on("Claim <b>$5</b> today", "Solicite 5 $10 hoy", weather).needs_review()
}

test "a sign with a space on each side may be either number's" {
  expect_sure("Claim <b>$180</b>, 2", each("Solicite <b>180 $</b> 2", "Solicite 2 <b>$ 180</b>"))
}

test "a number keeps both of its signs" {
  (number, kept) = each(("-$5", "-5 $"), ("$-5", "-$5"), ("-5%", "-%5"), ("5%+", "5+%"))
  original = "Expect <b>{number}</b> today"
  expect_sure(original, "Se esperan <b>{kept}</b> hoy", weather)
  for sign in ["-", "+", "$", "%"] {
    if kept.contains(sign) {
      expect verdict_on(original, "Se esperan {kept.replace(sign, "")} hoy", weather).needs_review()
    }
  }

  expect verdict_on("Expect <b>-.5</b> today", "Se esperan .5 hoy", weather).needs_review()
}

test "a signed number doesn't go to an equal one with another sign or none" {
  other = each("5", "+5", "5%")
  expect_sure("<b>-5</b> or {other}", each("<b>-5</b> o {other}", "{other} o <b>-5</b>"))
  expect_sure("-5 or <b>{other}</b>", each("-5 o <b>{other}</b>", "<b>{other}</b> o -5"))
}

test "a number that was copied with its sign needs no other words" {
  expect_sure("<b>$180</b>", "Son <b>{each("$180", "180 $")}</b>")
}

test "a span's punctuation doesn't stand for a sign that's outside it" {
  expect_sure("<b>Claim:</b> $180", "<b>申领</b>$180", "claim=申领")
  expect_sure("<b>(Claim)</b> $180", "180$<b>申领</b>", "claim=申领")
}

test "a loose symbol is still marked if the translation makes a sign of it" {
  expect_sure("People <b>65 +</b> leave", "Personas <b>65+</b> salir", weather)
}

test "a sign's row serves each of its spellings, and no other sign" {
  (row, spellings) =
    each(("−", amounts[0]), ("+", amounts[1] + amounts[2]), (" ٪", amounts[3]), ("$", amounts[4]))
  for spelling in amounts.join([]) {
    verdict = verdict_on("At <b>{spelling.replace("#", "5")}</b>", "A 5 x", "{row}=x")
    expect verdict.doubts.has(:lost_sign) == not spellings.has(spelling)
  }
}

test "a translated sign may go with a range, or with a number in words" {
  expect_sure("Claim <b>$5-10</b>", "Solicite <b>5-10 dólares</b>", worded)
  expect_sure("Claim <b>$5</b>", "Solicite <b>cinco dólares</b>", "{worded}; 5=cinco")
  expect_weak("Claim <b>$5</b>", "Solicite <b>cinco dólares</b>", worded)
}

test "a copied sign beats a translated one" {
  expect_sure("Claim <b>$180</b> today", "Solicite <b>$180</b> dólares hoy", worded)
}

test "in a row of amounts, a span has its own number and its own translated sign" {
  form = each("# dólares", "# mil de dólares", "dólares #", "dólares de unos #")
  count = each(2, 3)
  marked = each(0..count)
  originals = List.filled_by(count, at => bold_if(at == marked, "${at + 1}"))
  var expected = List.filled_by(count, at => bold_if(at == marked, form.replace("#", "{at + 1}")))
  if each(false, true) { expected.reverse() }
  expect_sure("At {originals.join(" or ")}", expected.join(each(" o ", "/", ", ")), worded)
}

test "a span isn't sure with the translated sign of a number outside it" {
  expect verdict_on("Claim 10 dollars or <b>$5</b>", "Solicite 10 dólares o 5", worded)
    .needs_review()
  expect verdict_on("Expect -10 to <b>-5</b>", "Se esperan 10 grados bajo cero a 5", worded)
    .needs_review()
}

test "of two equal numbers, a sure span has nothing of the other" {
  signed = each("5 bajo cero", "5 grados bajo cero", "bajo cero 5")
  original = each("<b>-5</b> to 5", "5 to <b>-5</b>")
  translation = each("{signed} a 5", "5 a {signed}")
  verdict = verdict_on(original, translation, worded)
  if verdict.outcome is :placed(stretch) and not verdict.needs_review() {
    expect stretch.of_text(translation) == signed
  }
}
