// Checks that a time keeps its "am" or "pm".
import random
import ./helpers { bold_if, carried, expect_sure, expect_weak, verdict_on }
import ./marks

const roads = "roads=carreteras; close=cierran"
const leave = "leave=salga; before=antes"

test "a time that the translation keeps is marked whole, and is sure" {
  (time, kept) =
    each(("6am", "6am"), ("10:30 am", "10:30 am"), ("10:30 AM", "10:30 am"), ("6pm", "6 pm"))
  expect_sure("Roads close at <b>{time}</b>.", "Las carreteras cierran a las <b>{kept}</b>.", roads)
}

test "a dotted time is marked with its last dot, and is sure with no glossary row" {
  (time, kept) = each(
    ("6 p.m.", "a las <b>6 p.m.</b> hoy."),
    ("6 pm", "a las <b>6 p. m.</b> hoy."),
    ("6 P.M.", "a las <b>6pm</b> hoy."),
    ("10:30 am", "hoy a las <b>10:30 a. m.</b>"),
  )
  original = "Roads close at <b>{time}</b> today."
  expect_sure(original, "Las carreteras cierran {kept}", "{roads}; today=hoy")
}

test "the row for pm pairs a p.m. too, and no morning" {
  entries = "{roads}; today=hoy; pm=de la tarde"
  original = "Roads close at <b>TIME</b> today."
  expected = "Las carreteras cierran a las <b>TIME</b> hoy."
  expect_sure(
    original.replace("TIME", "6 p.m."),
    expected.replace("TIME", "6 de la tarde"),
    entries,
  )
  (morning, afternoon) = each(("6 am", "6 p. m."), ("6 a.m.", "6 pm"))
  expect_weak(original.replace("TIME", morning), expected.replace("TIME", afternoon), entries)
}

test "a translated am stays in its span, which is sure once the glossary has it" {
  original = "You must <b>leave before 6 am</b>."
  expected = "<b>Salga antes de las 6 de la mañana</b>."
  expect_weak(original, expected, leave)
  expect_sure(original, expected, "{leave}; am=de la mañana")
}

test "am doesn't pair with pm" {
  expect_weak("Roads close at <b>6 am</b>.", "Las carreteras cierran a las <b>6 pm</b>.", roads)
}

test "the verb am doesn't count" {
  entries = "I=estoy; safe=a salvo; am=de la mañana"
  expect_sure("Text <b>I am safe</b> to them.", "Escriba <b>estoy a salvo</b> a ellos.", entries)
  expect_sure("1. <b>Am I safe</b> here?", "1. ¿<b>Estoy a salvo</b> aquí?", entries)
}

test "a time keeps its own number, when another time has the same one" {
  expect_sure("Open 6 am to <b>6 pm</b>.", "Abre hasta las <b>6 pm</b> desde las 6 am.")
}

test "a translated pm keeps its own number, when another time has the same one" {
  expect_sure("Open 6 am to <b>6 pm</b>.", "上午6点至<b>下午6</b>点开放", "am=上午; pm=下午")
}

test "of two afternoons, each time keeps its own translated pm" {
  expect_sure("Open <b>6 pm</b> to 7 pm.", "<b>下午6</b>点至下午7点开放", "pm=下午")
}

test "a copied pm doesn't take the translated one of the next time" {
  expect_sure("6 pm, <b>7 pm</b>, 8 pm", "6 pm 和<b>下午约7</b>点和下午约8点", "pm=下午")
}

test "a time isn't sure with the only translated pm, if that's nearer to another time" {
  original = "Open 6 pm to <b>7 pm</b>"
  expect verdict_on(original, "Mở 6 giờ chiều đến 7", "pm=chiều").needs_review()
}

test "a dotted time, or one in words, keeps its own hour too" {
  (original, expected) = each(
    ("Open 6 a.m. to <b>6 p.m.</b>", "上午6点至<b>下午6</b>点开放"),
    ("Open six am to <b>six pm</b>", "上午六点至<b>下午六</b>点开放"),
  )
  expect_sure(original, expected, "am=上午; pm=下午; a.m.=上午; p.m.=下午; six=六")
}

test "an unpaired am or pm goes to review, even in a whole clause" {
  (half, other) = each(("am", "pm"), ("pm", "am"))
  original = "<b>Leave before 6 {half}</b>."
  expected = "<b>Salga antes de las 6{each(" {other}", "", " de la mañana")}</b>."
  result = carried(original, marks.parse(expected).text, leave)
  expect result.marked == expected and result.verdicts[0].doubts == [:lost_meridiem]
}

test "a whole clause is sure once its am or pm has a pair" {
  original = "<b>Leave before 6 pm</b>."
  expect_sure(original, "<b>Salga antes de las 6 pm</b>.", leave)
  expect_sure(original, "<b>Salga antes de las 6 de la tarde</b>.", "{leave}; pm=de la tarde")
}

test "an a.m. or p.m. that isn't copied goes to review until the glossary pairs it" {
  (half, other) = each(("a.m.", "p.m."), ("p.m.", "a.m."))
  original = "<b>Leave before 6 {half}</b>"
  entries = "{leave}; {each("", "m=m")}"
  expect_weak(original, "<b>Salga antes de las 6{each(".", " {other}")}</b>", entries)
  expect_sure(original, "<b>Salga antes de las 6 del día.</b>", "{entries}; {half}=del día")
}

test "the am or pm of a time in words goes to review until the glossary pairs it" {
  hour = each("six", "six thirty", "six o'clock")
  half = each("am", "pm", "a.m.")
  original = "You must <b>leave before {hour} {half}</b>"
  entries = "{leave}; {hour}=seis"
  expect verdict_on(original, "Salga antes de las seis", entries).doubts.has(:lost_meridiem)
  expect_sure(original, "<b>Salga antes de las seis del día</b>", "{entries}; {half}=del día")
}

test "an unpaired am or pm goes to review, whatever is between it and its hour" {
  time = each("6-HALF", "6\u{2060}HALF", "6 (HALF)", "6 in the HALF", "6ish HALF")
  half = each("am", "pm", "a.m.")
  original = "You must <b>leave before {time.replace("HALF", half)}</b>"
  expect verdict_on(original, "Salga antes de las 6 del día", leave).doubts.has(:lost_meridiem)
}

test "the am of a time isn't taken for the verb when I follows it" {
  original = "<b>Leave before 6{each("-am", " (am)", " am")}</b> I said"
  expect verdict_on(original, "Salga antes de las 6", leave).doubts.has(:lost_meridiem)
}

test "an am or pm that's spelled oddly, or dotted beside I, isn't lost" {
  time = each("6 a m", "6 p-m", "6 p.  m.", "6 ａ.ｍ.", "6 in the a.m. i", "6 or so P.M.")
  original = "<b>Leave before {time}</b>"
  expect verdict_on(original, "Salga antes de las 6 del día P.M.", leave).doubts.has(:lost_meridiem)
}

test "the last dot of a time stands for a full stop only where it is one" {
  expect_sure(
    "Open until <b>6 p.m.</b>",
    each("Hasta las <b>6 pm.</b>", "Hasta las <b>6 p. m.</b>"),
  )
  expect_sure("Until <b>6 p.m.</b> today.", "Hoy hasta las <b>6 pm</b>.")
  expect_sure("Until <b>6 p.m.</b> Monday.", "Hasta las <b>6 {each("pm", "p. m.")}</b>, el lunes.")
  expect_sure("Open (until <b>6 p.m.</b>)", "Abre (hasta las <b>6 pm</b>)")
  expect_sure("Open until <b>6 p.m</b>.", "Hasta las {each("<b>6 pm</b>.", "<b>6 p.m.</b>")}")
}

test "a span's leading dot isn't taken from the time before it" {
  expect_sure("Over <b>.5</b>", "A las 6 p.m.<b>5</b>")
}

test "the article a after a number isn't a time of day" {
  expect_sure("<b>Pay $6 a month</b>.", "<b>Pague $6 al mes</b>.", "pay=pague; month=mes")
}

type Half = am | pm

table Hour      | text: Str {
  six           | "6"
  seven         | "7"
  half_past_ten | "10:30"
}

table Gap    | text: Str {
  closed     | ""
  space      | " "
  two_spaces | "  "
  no_break   | "\u{a0}"
  narrow     | "\u{202f}"
}

// # stands for the a or the p.
table Dots | text: Str {
  undotted | "#m"
  both     | "#.m."
  first    | "#.m"
  spaced   | "#. m."
  no_break | "#.\u{a0}m."
}

data Spelling { gap: Gap, dots: Dots, is_capital: Bool }

fn Half.spelled(self, dots: Dots) -> Text { dots.text.replace("#", @name[..1]) }

data Time { hour: Hour, half: Half }

fn Time.spelled(self, spelling: Spelling) -> Text {
  text = "{@hour.text}{spelling.gap.text}{@half.spelled(spelling.dots)}"
  if spelling.is_capital { text.upper_ascii() } else { text }
}

data KeptTime { original: Spelling, translation: Spelling, is_bold: Bool }

test "different times are each marked whole, in any spelling and order" (
  times: Map<Time, KeptTime>,
  seed: u64,
) {
  originals = times.map((time, kept) => bold_if(kept.is_bold, time.spelled(kept.original)))
  var expected = times.map((time, kept) => bold_if(kept.is_bold, time.spelled(kept.translation)))
  var rng = random.new(seed)
  rng.shuffle(edit expected)

  // At the end of a sentence, "p.m" becomes "p.m.".
  sentence =
    "A las {expected.join(" o ")}.".replace(".m</b>.", ".m.</b>").replace(".M</b>.", ".M.</b>")
  expect_sure("At {originals.join(" or ")}.", sentence)
}

test "a sure span has its time of day, and am and pm get the same doubts" (
  hour: Hour,
  spelling: Spelling,
) {
  original = each(
    "You must leave before <b>TIME</b>.",
    "You must <b>leave before TIME</b>.",
    "<b>Before TIME</b> you must leave.",
    "<b>Leave before TIME</b>.",
  )
  translation = each(
    "Salga antes de las {hour.text} del día.",
    "Del día, salga antes de las {hour.text}.",
    "Salga antes de las {hour.text}, del día.",
    "Salga antes de las {hour.text}.",
  )
  has_row = each(false, true)
  doubts = Half.all.map(half => {
    time = Time { hour, half }.spelled(spelling)
    entries = if has_row { "{leave}; {half.name}=del día" } else { "{leave}" }
    verdict = verdict_on(original.replace("TIME", time), translation, entries)
    if not verdict.needs_review() {
      expect verdict.outcome is :placed(stretch) and stretch.of_text(translation).contains("día")
    }

    verdict.doubts
  })

  expect doubts[0] == doubts[1]
}

test "an am or a pm pairs only with that of the same time" (
  time: Time,
  spelling: Spelling,
  other_spelling: Spelling,
) {
  other = Time { hour: each(Hour.all), half: each(Half.all) }
  original = time.spelled(spelling).replace(time.hour.text, "{time.hour.text}<b>") + "</b>"
  verdict = verdict_on(original, other.spelled(other_spelling))
  expect (verdict.outcome is :placed(_)) == (time == other)
}

test "a glossary row for one spelling serves them all, on both of its sides" (
  time: Time,
  spelling: Spelling,
) {
  row = time.half.spelled(each(Dots.all))
  (spelled, worded) = (time.spelled(spelling), "{time.hour.text} del día")
  expect_sure("At <b>{spelled}</b> or so", "A las <b>{worded}</b> o así", "{row}=del día")
  expect_sure("At <b>{worded}</b> or so", "A las <b>{spelled}</b> o así", "del día={row}")
}

// # stands for the number.
table Language | am: Str          | pm: Str         | joint: Str {
  spanish      | "# de la mañana" | "# de la tarde" | " y "
  chinese      | "上午#点"        | "下午#点"       | "和"
  korean       | "오전 #시"       | "오후 #시"      | " 및 "
  vietnamese   | "# giờ sáng"     | "# giờ chiều"   | " và "
}

const halves =
  "am=de la mañana; pm=de la tarde; am=上午; pm=下午; am=오전; pm=오후; am=sáng; pm=chiều"

// # stands for the hour.
table Style | am: Str  | pm: Str  | six: Str | seven: Str {
  plain     | "# am"   | "# pm"   | "6"      | "7"
  hyphen    | "#-am"   | "#-pm"   | "6"      | "7"
  dotted    | "# a.m." | "# p.m." | "6"      | "7"
  in_words  | "# am"   | "# pm"   | "six"    | "seven"
}

test "of two translated times, a sure span has nothing of the other" {
  language = each(Language.all)
  style = each(Style.all)
  marks_morning = each(false, true)
  is_same_hour = each(true, false)
  (six, seven) = if style == :in_words { ("六", "七") } else { ("6", "7") }
  morning = language.am.replace("#", six)
  evening = language.pm.replace("#", if is_same_hour { six } else { seven })
  first = style.am.replace("#", style.six)
  second = style.pm.replace("#", if is_same_hour { style.six } else { style.seven })
  original = "At {bold_if(marks_morning, first)} and {bold_if(not marks_morning, second)}"
  translation = each([morning, evening], [evening, morning]).join(language.joint)

  dotted = halves.replace("am=", "a.m.=").replace("pm=", "p.m.=")
  verdict = verdict_on(original, translation, "{halves}; {dotted}; six=六; seven=七")
  if not is_same_hour { expect not verdict.needs_review() }
  if verdict.outcome is :placed(stretch) and not verdict.needs_review() {
    own = if marks_morning { morning } else { evening }
    expect own.contains(stretch.of_text(translation))
  }
}

test "in a row of afternoons, a span has its own hour and its own translated pm" {
  language = each(Language.all)
  style = each(Style.all)
  (hours, translated): (List<Text>, List<Text>) = if style == :in_words {
    (["six", "seven", "eight"], ["六", "七", "八"])
  } else {
    (["6", "7", "8"], ["6", "7", "8"])
  }

  count = each(2, 3)
  marked = each(0..count)
  times = List.filled_by(count, at => bold_if(at == marked, style.pm.replace("#", hours[at])))
  var expected = List.filled_by(count, at => {
    time = language.pm.replace("#", translated[at])
    core = time.trim_suffix("点").trim_suffix("시")
    bold_if(at == marked, core) + time[core.size..]
  })

  if each(false, true) { expected.reverse() }
  joint = each(language.joint, "/", ", ")
  expect_sure(
    "At {times.join(" and ")}",
    expected.join(joint),
    "{halves}; six=六; seven=七; eight=八",
  )
}
