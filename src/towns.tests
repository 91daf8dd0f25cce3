// Checks that words which are repeated for several towns stay with their own town.
import random
import ./helpers { carried, expect_sure, expect_weak, verdict_on }
import ./marks

const entries = "flood=inundación; warning=alerta; boil=hierva; water=agua; "
  + "flood=洪水; warning=警报; Lismore=利斯莫尔; Ballina=巴利纳"

// Links the text at each # in turn, to these pages.
fn linked(frame: Str, text: Str, pages: [Str]) -> Text {
  var result = ""
  for at, part in frame.split('#').list() {
    result.add(if at == 0 { part } else { "<a href=\"/{pages[at - 1]}\">{text}</a>{part}" })
  }

  result
}

fn warnings(frame: Str) -> Text { linked(frame, "flood warning", ["lismore", "ballina"]) }

fn in_order(frame: Str) -> Text {
  linked(frame, "alerta de inundación", ["lismore", "ballina"])
}

fn swapped(frame: Str) -> Text {
  linked(frame, "alerta de inundación", ["ballina", "lismore"])
}

test "each link stays beside its own town, whichever comes first" {
  original = warnings("Lismore: #. Ballina: #.")
  expect_sure(original, swapped("Ballina: #. Lismore: #."), entries)
  expect_sure(original, in_order("Lismore: #. Ballina: #."), entries)
  expect_sure(
    original,
    linked("巴利纳：#。利斯莫尔：#。", "洪水警报", ["ballina", "lismore"]),
    entries,
  )
  expect_sure(warnings("2480: #\n2478: #"), swapped("2478: #\n2480: #"), entries)
  expect_sure(
    "In Lismore, <b>boil water</b>. In Ballina, boil water.",
    "En Ballina, hierva el agua. En Lismore, <b>hierva el agua</b>.",
    entries,
  )
}

test "links under headings are sure only if the headings keep their order" {
  original = warnings("Lismore\n#\nBallina\n#")
  expect_sure(original, in_order("Lismore\n#\nBallina\n#"), entries)
  expect_weak(original, in_order("Ballina\n#\nLismore\n#"), entries)
}

// A full stop before a small letter wouldn't end a sentence. @ stands for the town, and # for the
// words that every town has. `is_own` says that the town is in their sentence or line, and isn't in
// any other town's.
table Layout | original: Str                | translation: Str             | joint: Str | is_own: Bool {
  colon      | "@: #!"                      | "@: #!"                      | " "        | true
  moved      | "In @, #!"                   | "#, en @!"                   | " "        | true
  lines      | "@: #"                       | "@: #"                       | "\n"       | true
  one_line   | "@! #!"                      | "¡@! ¡#!"                    | "\r\n"     | true
  split      | "@: #!"                      | "@! #!"                      | "\n"       | true
  far        | "@: 1, 2, 3, 4, 5, 6, 7, #!" | "#, 1, 2, 3, 4, 5, 6, 7: @!" | " "        | true
  headings   | "@\n#"                       | "@\n#"                       | "\n"       | false
  sentences  | "@! #!"                      | "¡@! ¡#!"                    | " "        | false
  clauses    | "@: #"                       | "@: #"                       | "; "       | false
}

// The ways to say which town is meant. * stands for the letters or digits that differ.
table Label | original: Str | translation: Str {
  copied    | "Town*"       | "Town*"
  listed    | "Town*"       | "pueblo*"
  postcode  | "24*"         | "24*"
  ordinary  | "town*"       | "pueblo*"
}

fn Label.spelled(self, form: Str, town: Size) -> Text {
  if self == :postcode { return form.replace("*", town.zero_pad(2)) }
  form.replace("*", "{Char(u8(97 + town / 26))}{Char(u8(97 + town % 26))}")
}

data Bulletin { layout: Layout, label: Label, is_phrase: Bool, has_intro: Bool }

// Each town's link has its number.
fn Bulletin.write(self, towns: [Size], is_original: Bool) -> Text {
  (frame, form, phrase, word) = if is_original {
    (@layout.original, @label.original, "flood warning", "warning")
  } else {
    (@layout.translation, @label.translation, "alerta de inundación", "alerta")
  }

  names = towns.map(town => @label.spelled(form, town))
  parts = List.filled_by(towns.size, at => {
    link = "<a {towns[at]}>{if @is_phrase { phrase } else { word }}</a>"
    frame.replace("@", names[at]).replace("#", link)
  })

  intro = if @has_intro { "{names.sorted().join(", ")}\n" } else { "" }
  intro + parts.join(@layout.joint)
}

// The translation has the towns in this order.
fn Bulletin.check(self, order: [Size]) {
  towns = order.sorted()
  rows = towns.map(town => "{Label.ordinary.spelled("town*=pueblo*", town)}")
  all_entries = "{entries}; {if @label == :copied { "" } else { rows.join(";") }}"
  expected = marks.parse(@write(order, is_original: false))
  verdicts = carried(@write(towns, is_original: true), expected.text, all_entries).verdicts
  for at, town in order {
    verdict = verdicts[town]
    is_kept = order.is_sorted() and @layout is :headings | :sentences
    is_told = @layout.is_own and not @has_intro and (@label != :ordinary or @is_phrase)
    if is_kept or is_told { expect not verdict.needs_review() }
    if not verdict.needs_review() { expect verdict.outcome == :placed(expected.spans[at].range) }
  }
}

test "a sure link is beside its own town, and is sure if they share a sentence or a line" (
  bulletin: Bulletin,
  seed: u64,
) {
  var rng = random.new(seed)
  var order = List.filled_by(2 + rng.below(5), town => Size(town))
  bulletin.check(order)
  rng.shuffle(edit order)
  bulletin.check(order)
}

test "that holds for a long list of towns too" {
  bulletin = Bulletin {
    layout: each(Layout.all),
    label: each(Label.all),
    is_phrase: true,
    has_intro: false,
  }

  var order = List.filled_by(70, town => Size(town)), rng = random.new(1)
  order.swap(0, 69)
  bulletin.check(order)
  rng.shuffle(edit order)
  bulletin.check(order)
}

test "a name outweighs a neighbor that the translation has only for the other town" {
  expect_sure(
    "Lismore: <b>boil</b> water. {each("Ballina", "Elsewhere")}: boil water.",
    "Ballina: hierva agua. Lismore: <b>hierva</b> el líquido.",
    entries,
  )
}

test "a link isn't sure on another town's words when its own were reworded" {
  (original, translation) = each(
    (warnings("Lismore: #. Ballina: #."), "Ballina: alerta de inundación. Lismore: aviso."),
    (warnings("Lismore: #. Ballina: alert."), "Ballina: alerta de inundación. Lismore: aviso."),
    (warnings("Lismore: #. Elsewhere: #."), "Otros: alerta de inundación. Lismore: aviso."),
    (
      warnings("Ballina: alert. Elsewhere: #."),
      "Otros: alerta de inundación. Ballina: alerta de inundación.",
    ),
    (warnings("Lismore\n#\nBallina\n#"), "Ballina\nalerta de inundación\nLismore\naviso"),
    (
      warnings("Lismore\n#\nBallina\nalert"),
      "Ballina\nalerta de inundación\nLismore\nalerta de inundación",
    ),
  )
  expect verdict_on(original, translation, entries).needs_review()
}

test "a span stays sure when the translator only moves a full stop" {
  expect_sure(
    "Go to Lismore and <b>boil water</b>. Then call 000.",
    "Vaya a Lismore. <b>Hierva agua</b> y llame al 000.",
    entries,
  )
  expect_sure(
    "In Lismore, take it and <b>boil water</b>.",
    "En Lismore tome el agua. <b>Hierva el agua</b>.",
    entries,
  )
}
