// Checks that a sure span keeps its negation with the words that it negates.
import ./samples { expect_sure, expect_weak }

const entries = "do not=no; not=no; drink=beb*; water=agua; drive=condu*; safe=segur*; "
  + "do not=nicht; drink=trinken; water=Wasser; drive=fahren"

test "a span whose negation may be another clause's is marked, and goes to review" {
  (original, expected) = each(
    (
      "<b>Do not drink the water</b> until it is boiled.",
      "Evite <b>beber el agua mientras no</b> esté hervida.",
    ),
    ("<b>Do not drive</b> unless you must.", "Evite <b>conducir a no</b> ser que sea necesario."),
    (
      "Until it is boiled, <b>do not drink the water</b>.",
      "<b>Mientras no esté hervida, evite beber el agua</b>.",
    ),
  )
  expect_weak(original, expected, entries)
}

test "a negation may keep its side, stay next to its words, or move within a whole clause" {
  (original, expected) = each(
    ("The water is <b>not safe to drink</b>.", "El agua <b>no es segura para beber</b>."),
    ("<b>Do not drink the water</b> yet.", "<b>Trinken Sie das Wasser nicht</b> sofort."),
    ("<b>Do not drive</b>.", "<b>Fahren Sie nicht</b>."),
  )
  expect_sure(original, expected, entries)
}
