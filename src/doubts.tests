import unicode
import ./helpers { carried, verdict_on }

test "a span whose words all have pairs is sure, whatever its fillers" {
  expect not verdict_on("Pack <b>your kit</b> today", "Prepare hoy su kit", "kit=kit")
    .needs_review()
  expect not verdict_on("Do <b>not</b> drive", "No conduzca", "do not=no").needs_review()
}

test "a whole clause is sure if half of its words have pairs" {
  original = "Fire! <b>Leave the area quickly</b>."
  translation = "¡Fuego! Abandone la zona rápidamente."
  expect not verdict_on(original, translation, "leave=abandone; area=zona").needs_review()
  expect verdict_on(original, translation, "leave=abandone").doubts == [:few_pairs]
}

test "a negation or a number with no pair is never sure" {
  entries = "drive=conduzca; today=hoy; call=llame"
  expect verdict_on(
    each("<b>Do not drive today</b>", "<b>Don't drive today</b>"),
    "No conduzca hoy",
    entries,
  ).doubts == [:lost_negation]
  expect verdict_on("<b>Call 132 500 today</b>", "Llame al 132 050 hoy", entries).doubts
    == [:lost_number]
  expect verdict_on("<b>Call ses.gov.au today</b>", "Llame a ses.gov hoy", entries).doubts
    == [:lost_number]
}

test "every negation is known, with any apostrophe" {
  negation = each(
    "No",
    "Not",
    "NEVER",
    "Nor",
    "None",
    "Nothing",
    "Nobody",
    "Cannot",
    "Without",
    "Don't",
    "Can\u{2019}t",
    "Won\u{2bc}t",
    "Don\u{2bb}t",
    "Dont",
    "Neither",
    "Nowhere",
    "With\u{ad}out",
  )
  expect verdict_on(
    "<b>{negation} drive today</b>",
    "Usted conduzca hoy",
    "drive=conduzca; today=hoy",
  ).doubts == [:lost_negation]
}

fn loses_negation(word: Str) -> Bool {
  verdict_on("<b>{word} drive today</b>", "Usted conduzca hoy", "drive=conduzca; today=hoy").doubts
    .has(:lost_negation)
}

// English can add n't to these, and to nothing else.
const contracted = "do does did is are was were has have had ca could wo would sha should must might need ought dare ai"

test "every contraction is a negation, with anything like an apostrophe or none" {
  for stem in contracted.words() {
    for mark in [
      "'",
      "’",
      "‘",
      "`",
      "´",
      "′",
      "＇",
      "ʹ",
      "ʻ",
      "ʼ",
      "ʽ",
      "ˈ",
      "ˊ",
      "\u{02cb}",
      "ꞌ",
      " ",
      "",
    ] {
      expect loses_negation("{stem}n{mark}t") and loses_negation(unicode.upper("{stem}n{mark}t"))
    }
  }
}

test "a character that can't be seen doesn't hide a negation" {
  word = each("not", "never", "neither", "nothing", "nowhere", "cannot", "without")
  unseen = each("\u{ad}", "\u{200c}", "\u{200d}", "\u{200e}", "\u{2060}", "\u{feff}")
  for at in 0..=word.size { expect loses_negation("{word[..at]}{unseen}{word[at..]}") }
}

test "a negation isn't paired as the word that it starts with" {
  expect verdict_on(
    "You <b>cannot drive</b>",
    "No puede conducir",
    "can*=pued*; drive=conduc*",
  ).doubts.has(:lost_negation)
}

test "the A of Zone A isn't the article" {
  expect verdict_on(
    "Leave <b>Zone A</b> now",
    "Deje la Zona {each("A", "B")} ya",
    "zone=zona",
  ).doubts == [:unsure_edges]
}

test "a letter that names something counts, whichever letter it is" {
  name = each("Zone #", "Zone-#", "Zone 1#", "Zone # North")
  for letter in "ABCDEFGHIJKLMNOPQRSTUVWXYZ".chars {
    marked = name.replace("#", "{letter}")
    translation = "Deje la {marked.replace("Zone", "Zona")} ya"
    expect verdict_on("Leave <b>{marked}</b> now", translation, "zone=zona").needs_review()
  }
}

test "a capital doesn't make an article or a contraction count" {
  entries = "kit=kit; helps=ayuda; late=tarde"
  expect not verdict_on("Go. <b>A kit</b> helps", "Vaya. Un kit ayuda", entries).needs_review()
  expect not verdict_on("<b>IT'S LATE</b> NOW", "YA ES TARDE", entries).needs_review()
}

test "an unpaired word in part of a clause leaves the edges unsure" {
  expect verdict_on(
    "Wear <b>sturdy shoes</b>",
    "Use zapatos resistentes",
    "wear=use; shoes=zapatos",
  ).doubts == [:unsure_edges]
}

test "a clause isn't sure if the translator split it, or has no words left for it" {
  entries = "leave=abandone; area=zona"
  expect verdict_on("<b>Leave the area now</b>", "Abandone la zona, ya", entries).doubts
    == [:unsure_edges]
  expect verdict_on("<b>Leave area now</b>", "Abandone zona", entries).doubts == [:unsure_edges]
  expect verdict_on("<b>Leave area, now</b>", "Abandone la zona", entries).doubts == [:unsure_edges]
}

test "a repeated word is ambiguous only if the choice matters" {
  expect verdict_on("Boil <b>water</b>", "agua o agua", "water=agua").doubts == [:ambiguous]

  // All three words are marked.
  expect not verdict_on("<b>water</b>", "agua o agua", "water=agua").needs_review()
  expect not verdict_on("Near <b>Wagga Wagga</b>", "Cerca de Wagga Wagga").needs_review()
}

test "a synonym that's merely longer doesn't settle a repeated word" {
  expect verdict_on(
    "<b>Leave</b> now, and abandon your car.",
    "Salga ahora, y deje atrás su coche.",
    "leave=salga; leave=deje atrás; now=ahora; car=coche",
  ).doubts == [:ambiguous]
}

test "a pair in an unrelated sentence is stray" {
  expect verdict_on("Boil <b>water</b>. Wait.", "Hiérvala. Espere el agua.", "water=agua").doubts
    == [:stray]
}

test "a stretch with other words in it is mixed" {
  expect verdict_on(
    "<b>Never drive</b> in floods",
    "切勿在洪水中驾驶",
    "never=切勿; drive=驾驶; floods=洪水",
  ).doubts == [:mixed]
  expect verdict_on("an <b>emergency</b> kit", "应急包", "emergency kit=应急包").doubts == [:mixed]
}

test "two pairs that are far apart make a stretch too long" {
  expect verdict_on("<b>1 km</b> a a a a a a a a", "1 y y y y y y y y km", "km=km").doubts
    == [:too_long]
}

test "a span that gave way to another is narrowed" {
  expect carried("<b>1, 2</b>, <b>3, 4</b>", "1, 3, 2, 4").verdicts[1].doubts.has(:narrowed)
}
