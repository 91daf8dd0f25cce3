// Checks that a span doesn't run into the number beside it.
import ./carry
import ./marks
import ./samples { expect_sure, glossary_of }

const link = `<a href="tel:132500">132 500</a>`

test "a phone link leaves out the number beside it" {
  expect_sure("Call {link} 24/7.", "Llame al {link} 24/7.", "call=llame")
  expect_sure("Help 24/7 {link}", "Ayuda 24/7 {link}", "help=ayuda")
}

test "a phone link is found when the number beside it has moved" {
  expect_sure("Call {link} 24 hours a day.", "Llame al {link} las 24 horas del día.", "call=llame")
}

test "a phone number doesn't match inside a longer one" {
  after = each("", " 24/7")
  original = marks.parse("Call {link}{after}.")
  carried = carry.carry(original, "Llame al 1800 132 500{after}.", glossary_of("call=llame"))
  expect carried.verdicts[0].outcome == :no_pair
}

test "a span isn't sure if it takes in an outside number that was split, joined or repeated" {
  (original, translation) = each(
    ("<b>Call now</b> 132 500 24 hours", "Llame al 132 500 ahora las 24 horas"),
    ("<b>Call now</b> 132 500 (24 hours)", "Llame al 132 500 24 horas ahora"),
    ("<b>Call now</b>. The number is 000.", "Llame al 000 ahora. El número es 000."),
  )
  carried = carry.carry(marks.parse(original), translation, glossary_of("call=llame; now=ahora"))
  expect carried.verdicts[0].doubts == [:mixed]
}
