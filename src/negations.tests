// Checks that a sure span keeps its negation with the words that it negates.
import ./helpers { expect_sure, expect_weak, verdict_on }

const entries = "do not=no; not=no; drink=beb*; water=agua; drive=condu*; safe=segur*; "
  + "do not=nicht; drink=trinken; water=Wasser; drive=fahren"

test "a span whose negation may be another clause's is marked, and goes to review" {
  (original, expected) = each(
    (
      "<b>Do not drink the water</b> until it is boiled.",
      "Evite <b>beber el agua mientras no</b> esté hervida.",
    ),
    ("<b>Do not drive</b> unless you must.", "Evite <b>conducir a no</b> ser que sea necesario."),
    (
      "Until it is boiled, <b>do not drink the water</b>.",
      "<b>Mientras no esté hervida, evite beber el agua</b>.",
    ),
  )
  expect_weak(original, expected, entries)
}

test "a negation may keep its side, stay next to its words, or move within a whole clause" {
  (original, expected) = each(
    ("The water is <b>not safe to drink</b>.", "El agua <b>no es segura para beber</b>."),
    ("<b>Do not drink the water</b> yet.", "<b>Trinken Sie das Wasser nicht</b> sofort."),
    ("<b>Do not drive</b>.", "<b>Fahren Sie nicht</b>."),
  )
  expect_sure(original, expected, entries)
}

// What the translation has between the negation and the other words.
table Between | text: Str {
  nothing     | " "
  word        | " ya "
  comma       | ", "
  stop        | "! "
}

test "a span is sure just if its negation stays with its words, wherever it's put" {
  negation = each("do not", "never", "don't", "without")
  (span, was_first) = each(("{negation} drink water", true), ("drink water {negation}", false))
  is_whole_clause = each(false, true)
  between = each(Between.all)
  is_first = each(true, false)
  words = each("beba agua", "agua de beber")
  original = if is_whole_clause { "<b>{span}</b>" } else { "Now <b>{span}</b> here" }
  stretch = if is_first { "no{between.text}{words}" } else { "{words}{between.text}no" }
  translation = if is_whole_clause { stretch } else { "Hoy {stretch} aquí" }

  verdict =
    verdict_on(original, translation, "{negation}=no; drink=beb*; water=agua; now=hoy; here=aquí")
  is_together = match between {
    :nothing => true
    :word => is_first == was_first or is_whole_clause
    :comma | :stop => false
  }

  expect verdict.needs_review() == not is_together
}

test "the review says that a negation was parted, even from the middle of its span" {
  original = "Now <b>water is not safe</b> until boiled."
  verdict = verdict_on(original, "Hoy el agua es segura si no hierve.", entries)
  expect verdict.doubts.map(doubt => doubt.message) == ["a negation is parted from its words"]
}

test "a negation isn't parted from the words of another clause, or from none" {
  expect_sure("<b>Drink water, do not drive</b> now", "<b>No conduzca, beba agua</b> ya", entries)
  expect_sure("<b>Do not</b> drink water", "Beber agua ya <b>no</b>", entries)
}
