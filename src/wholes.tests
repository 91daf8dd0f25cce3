// Checks that a mark never lands on part of a number or a code, and that an address has no label.
import ./helpers { expect_sure, verdict_on }

test "a marked number doesn't land on the end of a sum or a code" {
  expect verdict_on(
    "Call <a>000</a> or pay $10,000.",
    "请拨打三个零或支付10，000元。",
    "call=拨打; pay=支付",
  ).outcome == :no_pair
  expect verdict_on(
    "Pack <b>2</b> P2 masks.",
    "Prepare dos mascarillas P2.",
    "pack=prepare",
  ).outcome == :no_pair
  expect_sure("Pack <b>2</b> P2 masks.", "Prepare <b>2</b> mascarillas P2.", "pack=prepare")
}

test "digits are one number across a full-width mark or an apostrophe, if the original has it" {
  expect_sure(
    "Pay <b>10,000</b> today.",
    "今天支付<b>10{each("，", "'", "’")}000</b>。",
    "pay=支付",
  )
  expect_sure("Keep <b>2.5</b> litres.", "保留<b>２．５</b>升。", "litres=升")
  expect_sure("Call at <b>6:30</b>.", "请在<b>6：30</b>拨打。", "call=拨打")
  expect_sure(
    "Call <a 1>132 500</a>; <a 2>000</a> in an emergency.",
    "请拨打<a 1>132 500</a>，<a 2>000</a>用于紧急情况。",
    "call=拨打; emergency=紧急情况",
  )
}

test "a code stays whole, unless the original's mark parts it" {
  expect_sure("<b>A32</b> is closed.", "La <b>A32</b> está cerrada.")
  expect_sure("Avoid the <a>M1</a> today.", "Evite la <a>M1</a> hoy.")
  expect_sure("Avoid the M<b>1</b> today.", "Evite la M<b>1</b> hoy.")
}

test "a label and its colon are no part of an address" {
  expect_sure("See <a>ses.nsw.gov.au</a>", "Sitio:<a>ses.nsw.gov.au</a>")
}

// Something that's read as one, and its last digits, which are a number too.
table Whole | original: Str | translation: Str | end: Str {
  comma     | "10,000"      | "10，000"        | "000"
  millions  | "2,500,750"   | "2，500，750"    | "750"
  mixed     | "1,250.75"    | "1,250．75"      | "75"
  swiss     | "40 900"      | "40'900"         | "900"
  curly     | "30’600"      | "30.600"         | "600"
  both      | "80'400"      | "80’400"         | "400"
  dot       | "2.5"         | "２．５"         | "5"
  time      | "6:30"        | "6：30"          | "30"
  mask      | "P2"          | "P2"             | "2"
  road      | "A32"         | "a32"            | "32"
  smoke     | "PM2.8"       | "PM2,8"          | "8"
  wide      | "N95"         | "Ｎ９５"         | "95"
}

test "a mark takes all of a number or a code, or none of it" {
  whole = each(Whole.all)
  (before, after) = each(("Vea ", " hoy."), ("请看", "。"), ("", ""), ("7，", "，4"), ("(", ")"))
  translation = "{before}{whole.translation}{after}"
  expect_sure("See <b>{whole.original}</b> now", "{before}<b>{whole.translation}</b>{after}")
  expect verdict_on("See <b>{whole.end}</b> or {whole.original} now", translation).outcome
    == :no_pair
  expect verdict_on("See {whole.original} or <b>{whole.end}</b> now", translation).outcome
    == :no_pair
  expect_sure(
    "See {whole.original} or <b>{whole.end}</b> now",
    "{translation} o <b>{whole.end}</b>",
  )
}

test "the glossary pairs all of a number or a code, or none of it" {
  whole = each(Whole.all)
  row = "{whole.original} kit=equipo {whole.translation}"
  expect_sure("A <b>{whole.original} kit</b> now", "Un <b>equipo {whole.translation}</b> ya", row)
  expect verdict_on(
    "<b>Some</b> {whole.original}",
    whole.translation,
    "some={whole.end}; some=p; some=a",
  ).outcome == :no_pair
}

test "an address is found after any label, and keeps its own colons" {
  label = each("Sitio", "Información", "Aquí", "E-mail", "Tel.", "24/7", "Sitio:web", "网站")
  address = each(
    "ses.gov.au",
    "https://ses.gov.au/a:b",
    "ses.gov.au:8080",
    "help@ses.gov.au",
    "mailto:help@ses.gov.au",
  )
  expect_sure("See <a>{address}</a>", "{label}:<a>{address}</a>")
  expect_sure("{label}:<a>{address}</a>", "Vea <a>{address}</a>")
}
