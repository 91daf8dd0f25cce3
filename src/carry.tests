import ./helpers { carried, expect_marks, verdict_on }

test "a span follows its words when their order changes" {
  expect_marks(
    "Pack an <b>emergency kit</b> today.",
    "Hoy prepare un <b>kit de emergencia</b>.",
    "emergency=emergencia; kit=kit",
  )
  expect_marks(
    `<b>Call <a href="tel:000">000</a></b> in an emergency.`,
    `긴급 상황에서는 <b><a href="tel:000">000</a>으로 전화하세요</b>.`,
    "call=전화*; emergency=긴급",
  )
}

test "names, numbers and addresses need no glossary" {
  expect_marks(
    "<b>Wagga Wagga</b>: <b>132 500</b>, <a>ses.nsw.gov.au</a>",
    "请访问<a>ses.nsw.gov.au</a>或致电<b>Wagga Wagga</b>的<b>132500</b>",
  )
}

test "a link stays on its address, even if that starts like a word in the glossary" {
  expect_marks(
    "Visit <a>floodsafe.com.au</a> to prepare.",
    "Para inundaciones visite, y prepárese, <a>floodsafe.com.au</a>.",
    "flood*=inundaci*; visit=visite",
  )
}

test "the right one of two equal words is marked" {
  expect_marks(
    "Store water, and boil <b>water</b>.",
    "Hierva el <b>agua</b>, y guarde agua.",
    "store=guarde; boil=hierva; water=agua",
  )
}

test "a span with no pair stays unplaced, even if its neighbors leave only one place for it" {
  result = carried("Call <b>now</b> 000", "Llame ya 000", "call=llame")
  expect result.marked == "Llame ya 000" and result.verdicts[0].outcome == :no_pair
  expect verdict_on("<b>Go</b>", each("Vaya", "")).outcome == :no_pair
}

test "a span with no word has no pair, even in the middle of a glossary phrase" {
  expect verdict_on("Leave<b> </b>now", "Váyase", "leave now=váyase").outcome == :no_pair
}

test "a span keeps all of its words when the translation puts others between them" {
  expect_marks(
    "<b>Never drive</b> through <a>floodwater</a>.",
    "<b>切勿在<a>洪水</a>中驾驶</b>。",
    "never=切勿; drive=驾驶; floodwater=洪水",
  )
}

test "of two spans that would cross, the later one shrinks" {
  expect_marks("<b>1, 2</b>, <b>3, 4</b>", "<b>1, <b>3</b>, 2</b>, 4")
}

test "a stray pair doesn't drag a span into another sentence" {
  expect_marks(
    "<b>Boil water</b>. Wait. Rest.",
    "<b>Hiérvala</b>. Espere. Descanse con agua.",
    "boil=hiérvala; water=agua",
  )
}

test "a whole clause is marked as a whole clause" {
  expect_marks("Fire! <b>Leave now</b>.", "Cháy! <b>Hãy rời đi ngay</b>.", "leave=rời đi; now=ngay")
  expect_marks(
    "If told to, <b>stay inside the building</b>.",
    "Si se lo indican, <b>permanezca dentro del edificio</b>.",
    "inside=dentro",
  )
}

test "a clause isn't widened over another that the translator joined to it" {
  expect_marks(
    "If flooded, <b>leave now</b>.",
    "<b>Salga ahora</b> si inunda.",
    each("leave=salga; now=ahora", "leave=salga; now=ahora; if=si"),
  )
  expect_marks("<b>Leave</b>. Don't wait.", "<b>Salga</b> sin esperar.", "leave=salga")
}

test "paired neighbors show where an unpaired word went" {
  expect_marks(
    "Wear <b>sturdy shoes</b> outside.",
    "Use <b>zapatos resistentes</b> afuera.",
    "wear=use; shoes=zapatos; outside=afuera",
  )
  expect_marks(
    "<b>Never enter</b> floodwater.",
    "<b>Nunca entre</b> en aguas de inundación.",
    "enter=entre",
  )
}

test "a span reaches the clauses of its own that have no pair" {
  expect_marks(
    "Wait. <b>Leave now, it is dangerous</b>. Wait.",
    "Espere. <b>Salga ahora, es peligroso</b>. Espere.",
    "leave=salga",
  )
}

test "a gap that's too long for the missing words is left out" {
  expect_marks(
    "Take <b>spare keys</b> and anything else that you may need for a week",
    "Lleve <b>llaves</b> extra y todo lo que pueda necesitar durante una semana",
    "take=lleve; keys=llaves",
  )
}

test "a fraction or a power stays in its span" {
  expect_marks("Add <b>½ litre</b> now", "Añada <b>½ litro</b> ahora", "litre=litro")
  expect_marks("Add <b>1½</b> now", "Añada <b>1½</b> ahora")
  expect_marks("Clear <b>10 m²</b> now", "Despeje <b>10 m²</b> ahora", "m=m")
}

test "a number keeps its sign" {
  expect_marks("Down to <b>-5</b> tonight", "Hasta <b>{each("-", "−")}5</b> esta noche")
  expect_marks("Call <a>+61 2 4251 6111</a>", "Llame al <a>+61 2 4251 6111</a>")
  expect_marks("Over <b>.5 m</b>", "Más de <b>.5 m</b>", "m=m")
  expect_marks("People <b>65+</b>", "Personas <b>65+</b>")
  expect_marks("From 3-<b>5</b>", "De 3-<b>5</b>")
}

test "a symbol that the translation keeps on a number is marked just if the original's is" {
  for symbol in "+-−–±~≈<>≤≥×=.#@$€".chars {
    expect_marks("At <b>{symbol}5</b> now", "A <b>{symbol}5</b> ya")
    expect_marks("At {symbol}<b>5</b> now", "A {symbol}<b>5</b> ya")
  }

  for symbol in "+-±×%‰°′€*".chars {
    expect_marks("At <b>5{symbol}</b> now", "A <b>5{symbol}</b> ya")
    expect_marks("At <b>5</b>{symbol} now", "A <b>5</b>{symbol} ya")
  }

  number = each("(-5)", "-$5", "$-5", "(+61)", "≥.5%")
  expect_marks("At <b>{number}</b> now", "A <b>{number}</b> ya")
}

test "a dash that's no sign is kept, and a hyphen only as a number's minus" {
  (dash, hyphen) = (each("-", "−", "–"), each("\u{2010}", "\u{2011}", "－"))
  expect_marks("To <b>{dash}Yass</b>", "A <b>{each("-", "−", "–")}Yass</b>")
  expect_marks("To <b>{hyphen}Yass</b>", "A {hyphen}<b>Yass</b>")
  expect_marks("To <b>{dash}5</b>", "A <b>{hyphen}5</b>")
}

test "punctuation is marked only if the original's is" {
  expect_marks("<b>Leave!</b> Now.", "<b>¡Salga!</b> Ahora.", "leave=salga")
  expect_marks("<b>Leave</b>! Now.", "¡<b>Salga</b>! Ahora.", "leave=salga")
  expect_marks("<b>Leave!</b>", "<b>离开！</b>", "leave=离开")
  expect_marks("From <b>$5</b> to <b>50%</b>.", "De <b>$5</b> a <b>50%</b>.")
  expect_marks("See <b>Lismore.</b>", "见，<b>Lismore</b>（市）")
}

test "brackets and quotation marks stay in twos" {
  expect_marks("Call <b>Triple Zero (000)</b>.", "致电<b>Triple Zero（000）</b>。")
  expect_marks("See <b>SES Lismore</b>", `见<b>"SES" Lismore</b>`)
  expect_marks("<b>Triple Zero (<a>000</a>)</b>", "<b>Triple Zero (<a>000</a>)</b>")
}

test "a span that covers part of a word marks the whole word" {
  expect_marks("<b>Evac</b>uate", "<b>Evacúe</b>", "evacuate=evacúe")
}
