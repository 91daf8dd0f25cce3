// Checks that a number keeps its sign.
import ./carry
import ./marks
import ./samples { expect_sure, expect_weak, glossary_of }

const weather = "expect=esperan; tonight=esta noche; dams=presas; today=hoy; claim=solicite; "
  + "people=personas; must=deben; leave=salir"

test "a sign that was put into words stays in its span, which goes to review" {
  (original, expected) = each(
    ("Expect <b>-5</b> tonight.", "Se esperan <b>5 bajo cero</b> esta noche."),
    ("Dams are at <b>50%</b> today.", "Las presas están al <b>50 por ciento</b> hoy."),
    ("Claim <b>$180</b> today.", "Solicite <b>180 dólares</b> hoy."),
    ("People <b>65+</b> must leave.", "Las personas de <b>65 o más</b> deben salir."),
  )
  expect_weak(original, expected, weather)
}

test "a sign that the translation keeps is marked, and is sure" {
  (original, expected) = each(
    ("Dams are at <b>50%</b> today.", "Las presas están al <b>50 %</b> hoy."),
    ("Dams are at <b>50%</b> today.", "Las presas están al <b>%50</b> hoy."),
    ("Claim <b>$180</b> today.", "Solicite <b>180 $</b> hoy."),
    ("Claim <b>$180</b> today.", "Solicite <b>$180</b> hoy."),
    ("Expect <b>-5</b> tonight.", "Se esperan <b>−5</b> esta noche."),
  )
  expect_sure(original, expected, weather)
}

test "a sign that was dropped or changed goes to review, even in a whole clause" {
  (original, expected) = each(
    ("<b>Expect -5 tonight</b>.", "<b>Se esperan 5 esta noche</b>."),
    ("Claim <b>$180</b> today.", "Solicite <b>180</b> hoy."),
    ("<b>Claim $180 today</b>.", "<b>Solicite €180 hoy</b>."),
  )
  expect_weak(original, expected, weather)
}

// Each list has the ways to write one thing. # stands for the number.
const amounts: List<List<Text>> = [
  ["-#", "−#", "–#", "-\u{200e}#"],
  ["+#"],
  ["#+"],
  ["#%", "# %", "%#", "% #", "#％", "#\u{a0}٪", "#\u{200e}%"],
  ["$#", "$ #", "#$", "#\u{202f}$"],
  ["€#", "# €"],
]

fn is_sure(original: Str, translation: Str) -> Bool {
  carried = carry.carry(marks.parse(original), translation, glossary_of(weather))
  not carried.verdicts[0].needs_review()
}

test "a signed number is sure just if the translation has the same sign, and then it's marked" {
  (original, frame) = each(
    ("Expect <b>N</b> today.", "Se esperan <b>N</b> hoy."),
    ("<b>Expect N today</b>.", "<b>Se esperan N hoy</b>."),
    ("<b>N</b>", "<b>N</b>"),
  )
  number = each("5", "1,000", "½")
  spellings = each(amounts)
  for spelling in spellings {
    marked = original.replace("N", spelling.replace("#", number))
    for other in amounts.join([]) + ["#", "- #", "#-", "# +", "#  %", "$\n#"] {
      expected = frame.replace("N", other.replace("#", number))
      if spellings.has(other) {
        expect_sure(marked, expected, weather)
      } else {
        expect not is_sure(marked, marks.parse(expected).text)
      }
    }
  }
}

test "no currency's sign drops out unnoticed" {
  for code in 0..0x20000 {
    char = Char.of(u32(code)) else continue
    if unicode.category(char) == :currency_symbol {
      expect not is_sure("Claim <b>{char}5</b> today", "Solicite 5 hoy")
      expect_sure("Claim <b>{char}5</b> today", "Solicite <b>5 {char}</b> hoy", weather)
    }
  }
}

test "a sign doesn't pair with that of another number" {
  spelling = each(amounts.join([]))
  original = "<b>Expect {spelling.replace("#", "5")} or 7 today</b>."
  expect not is_sure(original, "Se esperan 5 o {spelling.replace("#", "7")} hoy.")
}

test "the review says that a sign has no pair" {
  original = marks.parse("<b>Expect -5 today</b>.")
  doubts = carry.carry(original, "Se esperan 5 hoy.", glossary_of(weather)).verdicts[0].doubts
  expect doubts.map(doubt => doubt.message) == ["a number's sign has no pair"]
}

// Lists each sign with its number.
fn signs_in(text: Str) -> Text {
  found = words.split(text)
  var listed = List<Text>()
  for at, word in found {
    for number in numbers_of(found, at) { listed.push("{word.key}{found[number].key}") }
  }

  listed.join(" ")
}

test "a hyphen or a loose symbol isn't a sign" {
  for text in [
    "COVID-19",
    "100-200",
    "3–5",
    "6-am",
    "6 a.m.-7 p.m.",
    "5- 6",
    "a - 5",
    "5 + 6",
    "3\u{200e}-5",
    "至-5",
  ] {
    expect signs_in(text) == ""
  }

  for text in [
    "$", "$  5", "5\n%", "5° $", "5. $", "5-$", "a.au/5 %", "-13ses.gov.au", "°5", ".5",
  ] {
    expect signs_in(text) == ""
  }
}

test "a sign that touches one number belongs to no other" {
  expect signs_in("5 $10") == "$10"
  expect signs_in("5% 10") == "%5"
  expect signs_in("5 -10") == "-10"
  expect signs_in("$5-$10") == "$5 $10"
  expect signs_in("5+$10") == "+5 $10"
  expect not is_sure("Claim <b>$5</b> today", "Solicite 5 $10 hoy")
}

test "a sign with a space on each side may be either number's" {
  expect_sure("Claim <b>$180</b>, 2", each("Solicite <b>180 $</b> 2", "Solicite 2 <b>$ 180</b>"))
}

test "a number keeps both of its signs" {
  (number, kept) = each(("-$5", "-5 $"), ("$-5", "-$5"), ("-5%", "-%5"), ("5%+", "5+%"))
  original = "Expect <b>{number}</b> today"
  expect_sure(original, "Se esperan <b>{kept}</b> hoy", weather)
  for sign in ["-", "+", "$", "%"] {
    if kept.contains(sign) {
      expect not is_sure(original, "Se esperan {kept.replace(sign, "")} hoy")
    }
  }

  expect not is_sure("Expect <b>-.5</b> today", "Se esperan .5 hoy")
}

test "a signed number doesn't go to an equal one with another sign or none" {
  other = each("5", "+5", "5%")
  expect_sure("<b>-5</b> or {other}", each("<b>-5</b> o {other}", "{other} o <b>-5</b>"))
  expect_sure("-5 or <b>{other}</b>", each("-5 o <b>{other}</b>", "<b>{other}</b> o -5"))
}

test "a number that was copied with its sign needs no other words" {
  expect_sure("<b>$180</b>", "Son <b>{each("$180", "180 $")}</b>")
}

test "a span's punctuation doesn't stand for a sign that's outside it" {
  expect_sure("<b>Claim:</b> $180", "<b>申领</b>$180", "claim=申领")
  expect_sure("<b>(Claim)</b> $180", "180$<b>申领</b>", "claim=申领")
}

test "a loose symbol is still marked if the translation makes a sign of it" {
  expect_sure("People <b>65 +</b> leave", "Personas <b>65+</b> salir", weather)
}
