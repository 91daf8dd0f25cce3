// Checks that words which are repeated for several towns stay with their own town.
import ./samples { expect_sure, expect_weak }

const entries = "flood=inundación; warning=alerta; boil=hierva; water=agua; "
  + "flood=洪水; warning=警报; Lismore=利斯莫尔; Ballina=巴利纳"

// Links the text at each # in turn, to these pages.
fn linked(frame: Str, text: Str, pages: [Str]) -> Text {
  var result = ""
  for at, part in frame.split('#').list() {
    result.add(if at == 0 { part } else { "<a href=\"/{pages[at - 1]}\">{text}</a>{part}" })
  }

  result
}

fn warnings(frame: Str) -> Text { linked(frame, "flood warning", ["lismore", "ballina"]) }

fn in_order(frame: Str) -> Text {
  linked(frame, "alerta de inundación", ["lismore", "ballina"])
}

fn swapped(frame: Str) -> Text {
  linked(frame, "alerta de inundación", ["ballina", "lismore"])
}

test "each link stays beside its own town, whichever comes first" {
  original = warnings("Lismore: #. Ballina: #.")
  expect_sure(original, swapped("Ballina: #. Lismore: #."), entries)
  expect_sure(original, in_order("Lismore: #. Ballina: #."), entries)
  expect_sure(
    original,
    linked("巴利纳：#。利斯莫尔：#。", "洪水警报", ["ballina", "lismore"]),
    entries,
  )
  expect_sure(warnings("2480: #\n2478: #"), swapped("2478: #\n2480: #"), entries)
  expect_sure(
    "In Lismore, <b>boil water</b>. In Ballina, boil water.",
    "En Ballina, hierva el agua. En Lismore, <b>hierva el agua</b>.",
    entries,
  )
}

test "links under headings are sure only if the headings keep their order" {
  original = warnings("Lismore\n#\nBallina\n#")
  expect_sure(original, in_order("Lismore\n#\nBallina\n#"), entries)
  expect_weak(original, in_order("Ballina\n#\nLismore\n#"), entries)
}
