// Checks that a span doesn't run into the number beside it.
import random
import ./helpers { bold_if, expect_sure, verdict_on }

const link = `<a href="tel:132500">132 500</a>`

test "a phone link leaves out the number beside it" {
  expect_sure("Call {link} 24/7.", "Llame al {link} 24/7.", "call=llame")
  expect_sure("Help 24/7 {link}", "Ayuda 24/7 {link}", "help=ayuda")
}

test "a phone link is found when the number beside it has moved" {
  expect_sure("Call {link} 24 hours a day.", "Llame al {link} las 24 horas del día.", "call=llame")
}

test "a phone number doesn't match inside a longer one" {
  after = each("", " 24/7")
  verdict = verdict_on("Call {link}{after}.", "Llame al 1800 132 500{after}.", "call=llame")
  expect verdict.outcome == :no_pair
}

test "the translation isn't parted where it has no space" {
  expect verdict_on("{link} 24/7", "132 50024/7").outcome == :no_pair
}

test "a mark that isn't at a space doesn't part a number" {
  expect_sure("Call <b>13</b>2 500", "Llame al <b>132 500</b>")
  expect_sure("Call <b>132</b>-500", "Llame al <b>132 500</b>")
}

test "a marked time is parted from the year before it" {
  expect_sure("8 Jan 2027 <b>10 am</b>", each("8 ene 2027 <b>10 am</b>", "<b>10am</b>, 8 ene 2027"))
}

test "a span isn't sure if it takes in an outside number that was split, joined or repeated" {
  (original, translation) = each(
    ("<b>Call now</b> 132 500 24 hours", "Llame al 132 500 ahora las 24 horas"),
    ("<b>Call now</b> 132 500 (24 hours)", "Llame al 132 500 24 horas ahora"),
    ("<b>Call now</b>. The number is 000.", "Llame al 000 ahora. El número es 000."),
  )
  expect verdict_on(original, translation, "call=llame; now=ahora").doubts == [:mixed]
}

test "a span isn't sure if it takes in an outside number that was written in other digits" {
  (time, translated) = each(("10:30", "10点30分"), ("6 pm", "18点"))
  original = "<b>Roads close</b>{each(" at", ". At")} {time}."
  expect verdict_on(original, "道路于{translated}关闭。", "roads=道路; close=关闭").doubts
    == [:mixed]
}

test "a number that translates a word of the span isn't an outside one" {
  expect_sure(
    "<b>Store two litres</b>. Call 132 500 24 hours a day.",
    "<b>Guarde 2 litros</b>. Llame al 132 500 las 24 horas.",
    "store=guarde; litres=litros",
  )
}

// No spelling is part of another number's, so a search of the text tells them apart.
table Number | text: Str      | respelled: Str {
  ses        | "132 500"      | "13 25 00"
  hotline    | "1800 226 226" | "1800226226"
  police     | "131 444"      | "131-444"
  emergency  | "000"          | "٠٠٠"
  hours      | "24"           | "２４"
  year       | "2029"         | "٢٠٢٩"
  days       | "7"            | "٧"
  time       | "10:30"        | "10.30"
}

const spaces: List<Text> = [" ", "\u{a0}", "\u{2009}", "\u{202f}"]

fn one_of(edit rng: random.Rng, choices: [Text]) -> Text { choices[rng.below(choices.size)] }

fn some_numbers(edit rng: random.Rng) -> List<Number> {
  var numbers = Number.all.filter(_ => rng.below(2) == 0)
  rng.shuffle(edit numbers)
  numbers
}

test "in a row of numbers that the translation keeps, just the marked ones are marked" (seed: u64) {
  var rng = random.new(seed), original = "", expected = ""
  for number in some_numbers(edit rng) {
    is_bold = rng.below(2) == 0
    space = one_of(edit rng, spaces)

    // The mark may be on either side of the space.
    original += one_of(edit rng, [
      bold_if(is_bold, number.text) + space,
      bold_if(is_bold, number.text + space),
    ])
    expected += bold_if(is_bold, one_of(edit rng, [number.text, number.respelled]))
    expected += one_of(edit rng, spaces)
  }

  expect_sure(original, expected)
}

// Shuffles the parts, and puts a space, a comma or an unknown word after each.
fn jumble(edit rng: random.Rng, take parts: List<Text>) -> Text {
  rng.shuffle(edit parts)
  parts.map(part => part + one_of(edit rng, [" ", " ", "\u{a0}", ", ", " x "])).join("")
}

test "a sure span has its own numbers and no others, wherever the translation puts them" {
  var rng = random.new(1), sure_count = 0
  for _ in 0..5_000 {
    numbers = some_numbers(edit rng)
    inside = numbers.first_items(rng.below(3))
    texts = numbers.map(number => "{number.text}")
    span = jumble(edit rng, texts[..inside.size] + ["call", "now"])
    original = jumble(edit rng, texts[inside.size..] + ["<b>{span.trim_end()}</b>"])
    spellings = numbers.map(number => one_of(edit rng, [number.text, number.respelled]))
    translation = jumble(edit rng, spellings + ["llame", "ahora"])

    verdict = verdict_on(original, translation, "call=llame; now=ahora")
    if verdict.outcome is :placed(stretch) and not verdict.needs_review() {
      sure_count += 1
      for at, spelling in spellings {
        expect stretch.of_text(translation).contains(spelling) == (at < inside.size)
      }
    }
  }

  expect sure_count >= 500
}
