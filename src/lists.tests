// Checks that each copy of a repeated word goes with the words of its own phrase.
import random
import ./helpers { expect_sure, verdict_on }

const entries = "flood=inundación; storm=tormenta; fire=incendio; warning=alerta; road=carretera; "
  + "days=días; litres=litros; zone=区"

test "a phrase doesn't take its neighbor's word" {
  (original, expected) = each(
    (
      "Read the <b>flood warning</b> and the storm warning.",
      "Lea la <b>alerta de inundación</b> y la alerta de tormenta.",
    ),
    (
      "Read the flood warning and the <b>storm warning</b>.",
      "Lea la alerta de inundación y la <b>alerta de tormenta</b>.",
    ),
    (
      "Read the <a 1>flood warning</a>, the <a 2>storm warning</a> and the <a 3>fire warning</a>.",
      "Lea la <a 1>alerta de inundación</a>, la <a 2>alerta de tormenta</a> y la <a 3>alerta de incendio</a>.",
    ),
    (
      "Read the <a 1>flood warning</a> and the <a 2>storm warning</a>.",
      "Lea la <a 2>alerta de tormenta</a> y la <a 1>alerta de inundación</a>.",
    ),
    (
      "Avoid <b>Bruxner Road</b> and Wyrallah Road.",
      "Evite la <b>carretera Bruxner</b> y la carretera Wyrallah.",
    ),
    ("Wait <b>3</b> days with 3 litres.", "Con 3 litros espere <b>3</b> días."),
    ("Zone 5 or <b>Zone 10</b>", "5区或<b>10区</b>"),
  )
  expect_sure(original, expected, "{entries}; {each("or=或", "")}")
}

// The ways to word one item of a list. # stands for the word that only it has.
table English | text: Str {
  before      | "# warning"
  after       | "warning #"
  linked      | "warning for #"
  long_before | "# flood warning"
  long_after  | "flood warning for #"
  middle      | "flood # warning"
}

table Wording | short: Str    | long: Str {
  after       | "alerta de #" | "alerta de inundación de #"
  before      | "#警报"       | "#洪水警报"
  middle      | "alerta #"    | "alerta de # de inundación"
}

// `last` is before the last item.
table Joint | original: Str | translation: Str | last: Str {
  both      | " and the "   | " y la "         | " y la "
  either    | " or "        | " o "            | " o "
  commas    | ", "          | ", "             | ", "
  mixed     | ", "          | ", "             | " y "
  merged    | ", "          | " y "            | " y "
  slashes   | "/"           | "/"              | "/"
}

// `has_context` puts paired words before and after the list, and `has_joint` pairs its "and" or
// "or".
data Listing {
  english: English,
  wording: Wording,
  joint: Joint,
  has_context: Bool,
  has_joint: Bool,
}

// The translation has the items in this order. Each is a link, which has to be sure and right.
fn Listing.check(self, order: [Int]) {
  form = if @english.text.contains("flood") { @wording.long } else { @wording.short }
  originals = order.sorted().map(item => "<a {item}>{@english.text.replace("#", "{item}")}</a>")
  items = order.map(item => "<a {item}>{form.replace("#", "{item}")}</a>")
  list = items[..items.size - 1].join(@joint.translation) + @joint.last + items[items.size - 1]
  (original, translation) = if @has_context { ("Read # today.", "Lea # hoy.") } else { ("#", "#") }
  joints = if @has_joint { "and=y; or=o" } else { "" }
  expect_sure(
    original.replace("#", originals.join(@joint.original)),
    translation.replace("#", list),
    "{entries}; flood=洪水; warning=警报; read=lea; today=hoy; {joints}",
  )
}

test "each item of a list keeps its own copies, in any wording and order" (
  listing: Listing,
  seed: u64,
) {
  var rng = random.new(seed)
  var order = List.filled_by(2 + rng.below(5), item => Int(item))
  listing.check(order)
  rng.shuffle(edit order)
  listing.check(order)
}

test "that holds for a long list too" {
  listing = Listing {
    english: each(English.before, English.long_after),
    wording: each(Wording.all),
    joint: each(Joint.both, Joint.commas),
    has_context: true,
    has_joint: false,
  }

  var order = List.filled_by(70, item => Int(item)), rng = random.new(1)
  listing.check(order)
  rng.shuffle(edit order)
  listing.check(order)
}

test "a span goes to review if two ways fit equally well" {
  (original, translation) = each(
    ("<b>flood warning</b> and a warning", "alerta de inundación y alerta"),
    (
      "<b>flood warning</b> and storm warning and a warning",
      "alerta de inundación y alerta de tormenta y alerta",
    ),
    ("<b>flood warning</b> and storm warning", "inundación y alerta de tormenta"),
  )
  expect verdict_on(original, translation, entries).needs_review()
}

test "a list that's repeated under many headings stays sure under each" {
  original = "Stop\n<b>flood warning</b> and <a>storm warning</a>\n"
  expected = "Alto\n<b>alerta de inundación</b> y <a>alerta de tormenta</a>\n"
  expect_sure(original.repeat(40), expected.repeat(40), entries)
}
