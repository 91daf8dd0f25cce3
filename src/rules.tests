// Checks the rules in NOTES.md on generated notices. It reads the marked translation by its own
// means, and has its own idea of which words can be paired.
import random
import unicode
import ./carry { Carried }
import ./decisions { Decision, Spot }
import ./helpers { carried }
import ./marks
import ./ranges { Range }

const entries = "go=走; not=别; water=agua; go water=vaya ya"

// `evidence` is what the translation needs, for the piece to have a pair.
table Piece | original: Str | translation: Str | evidence: Str? {
  go        | "go "         | "走"             | "走"
  not_      | "not "        | "别"             | "别"
  water     | "water "      | "agua "          | "agua"
  number    | "7 "          | "7"              | "7"
  cold      | "-8 "         | " −8 "           | "8"
  price     | "$9 "         | " 9$ "           | "9"
  morning   | "6 am "       | " 6AM "          | "6"
  evening   | "6pm "        | " 6 pm "         | "6"
  name      | "Yass "       | "Yass "          | "Yass"
  filler    | "the "        | "vaya ya "       | none
  unknown   | "far "        | "lejos"          | none
  comma     | ", "          | "，"             | none
  stop      | "! "          | "!\r\n"          | none
  opening   | "("           | "("              | none
  closing   | ")"           | ")"              | none
  angle     | "< "          | "<\u{301}>\""    | none
}

type Step = add(Piece) | bold | link | close

// `parent` is the span that it's directly inside.
data Expected { pieces: List<Piece>, parent: Size?, is_link: Bool }

// Each span's tag has its number, so that it can be recognized in the result.
fn write_original(steps: [Step]) -> (Text, List<Expected>) {
  var text = "", spans = List<Expected>(), open = List<Size>()
  for step in steps + List.filled(steps.size, Step.close) {
    match step {
      :add(piece) => {
        text.add(piece.original)
        for span in open { spans[span].pieces.push(piece) }
      }
      :bold | :link => {
        is_link = step == :link and not open.any(span => spans[span].is_link)
        text.add("<{if is_link { "a" } else { "b" }} {spans.size}>")
        spans.push(Expected { pieces: [], parent: open.last(), is_link })
        open.push(spans.size - 1)
      }
      :close => if open.pop() is some(span) {
        text.add(if spans[span].is_link { "</a>" } else { "</b>" })
      }
    }
  }

  (text, spans)
}

// `inside` lists the spans that were open when this one opened.
data Found { start: Size, text: Text, inside: List<Int> }

// Returns the text without its tags, and each span by its number. Fails the test if tags cross.
fn read_result(marked: Str, spans: [Expected]) -> (Text, Map<Int, Found>) {
  var plain = "", found = Map<Int, Found>(), open = List<Int>(), rest = marked
  while not rest.is_empty() {
    if rest.starts_with("<a ") or rest.starts_with("<b ") {
      (tag, after) = rest.cut('>')
      number = tag[3..].to_int() else panic("a tag has its number")
      expect not found.has(number)
      found[number] = Found { start: plain.size, text: "", inside: open }
      open.push(number)
      rest = after else panic("a tag ends")
    } else if rest.starts_with("</") {
      number = open.pop() else panic("a span is open")
      expect rest.starts_with(if spans[number].is_link { "</a>" } else { "</b>" })
      rest = rest[4..]
    } else {
      char = rest.next_char() else panic("the rest isn't empty")
      plain.push_char(char)
      for number in open { found[number].text.push_char(char) }
    }
  }

  expect open.is_empty()
  (plain, found)
}

fn has_evidence(piece: Piece, stretch: Str) -> Bool {
  is_in_phrase = piece is :go | :water and stretch.contains("vaya ya")

  // A sign, or a time's "am" or "pm", is a pair by itself, even if its number went elsewhere.
  has_half =
    (piece == :morning and stretch.contains("AM")) or (piece == :evening and stretch.contains("pm"))
  has_sign =
    (piece == :cold and stretch.contains("−")) or (piece == :price and stretch.contains("$"))
  is_in_phrase
    or has_half
    or has_sign
    or (piece.evidence is some(evidence) and stretch.contains(evidence))
}

fn translated(pieces: [Piece]) -> Text { pieces.map(piece => piece.translation).join("") }

// `rows` has at most one decision for each span.
fn check_rules(steps: [Step], pieces: [Piece], rows: List<Decision> = []) {
  (original, spans) = write_original(steps)
  translation = translated(pieces)
  Carried { marked, verdicts } = carried(original, translation, entries, rows)
  (plain, found) = read_result(marked, spans)

  expect plain == translation
  expect verdicts.size == spans.size
  for number, span in spans {
    expect found.has(number) == (verdicts[number].outcome is :placed(_))
    row = rows.first_where(each => each.spot.mark.ends_with(" {number}>"))
    is_outdated = row is some(given) and given.translation != translation
    action = if is_outdated { none } else { row?.action }
    is_settled = action == :drop or (action is not none and found.has(number))
    if row is not none { expect verdicts[number].needs_review() == not is_settled }
    placed = found.get(number) else continue
    expect not (span.is_link and placed.inside.any(outer => spans[outer].is_link))
    if span.parent is some(parent) and found.has(parent) { expect placed.inside.has(parent) }
    if action is not none {
      expect action == :ok(Range { start: placed.start, end: placed.start + placed.text.size })
      continue
    }

    expect span.pieces.any(piece => has_evidence(piece, placed.text))
    if not verdicts[number].needs_review() {
      expect placed.text.count("别") >= span.pieces.count(piece => piece == :not_)
      expect placed.text.count("7") >= span.pieces.count(piece => piece == :number)
      expect placed.text.count("−8") >= span.pieces.count(piece => piece == :cold)
      expect placed.text.count("9$") >= span.pieces.count(piece => piece == :price)
      expect placed.text.count("6AM") >= span.pieces.count(piece => piece == :morning)
      expect placed.text.count("6 pm") >= span.pieces.count(piece => piece == :evening)
    }
  }
}

test "the rules hold for any translation" (steps: List<Step>, pieces: List<Piece>) {
  check_rules(steps, pieces)
}

test "the rules hold when the translation reorders the words" (steps: List<Step>, seed: u64) {
  var pieces = steps.filter_map(step => if step is :add(piece) { piece } else { none })
  var rng = random.new(seed)
  rng.shuffle(edit pieces)
  check_rules(steps, pieces)
}

// Signs and dotted times are words that look like punctuation.
const symbols = "- + $ % . , ( \u{a0} \u{301} 6 p.m. a.m x.au 走"

test "no punctuation at a span's edges makes its stretch cut a word" {
  edge = each(symbols.words().list())
  original = "<b>{edge}{edge}5{edge}{edge}</b>"
  for near in symbols.words() {
    for far in symbols.words() {
      translation = "{far}{near}5{near}{far}"
      marked = carried(original, translation, "-=走; $=走; pm=走").marked
      expect marks.parse(marked).text == translation
    }
  }
}

// Generated lists are mostly short, and spans only get in each other's way in longer ones.
fn crowded_notice(edit rng: random.Rng) -> (List<Step>, List<Piece>) {
  var steps = List<Step>(), pieces = List<Piece>()
  for _ in 0..rng.below(40) {
    piece = Piece.all[rng.below(Piece.all.size)]
    steps.push(match rng.below(8) {
      0 => :bold
      1 => :link
      2 | 3 => :close
      else => :add(piece)
    })

    if rng.below(2) == 0 { pieces.push(piece) }
  }

  for _ in 0..rng.below(3) {
    if not pieces.is_empty() { pieces.swap(rng.below(pieces.size), rng.below(pieces.size)) }
  }

  (steps, pieces)
}

test "the rules hold for crowded notices" {
  var rng = random.new(1)
  for _ in 0..5_000 {
    (steps, pieces) = crowded_notice(edit rng)
    check_rules(steps, pieces)
  }
}

// Decides about half of the spans, with brackets between any two characters.
fn random_decisions(edit rng: random.Rng, original: Str, translation: Str) -> List<Decision> {
  parsed = marks.parse(original)
  edges = unicode.char_indices(translation).map(((at, _)) => at) + [translation.size]
  var rows = List<Decision>()
  for span in parsed.spans {
    (first, second) = (edges[rng.below(edges.size)], edges[rng.below(edges.size)])
    stretch = Range { start: min(first, second), end: max(first, second) }
    if rng.below(2) == 0 { continue }
    rows.push(Decision {
      original: parsed.text,
      spot: Spot { mark: span.opening, place: span.range },
      translation: if rng.below(8) == 0 { "{translation}!" } else { translation },
      action: if first == second or rng.below(8) == 0 { :drop } else { :ok(stretch) },
    })
  }

  rows
}

test "the rules hold whatever the reviewer decides" {
  var rng = random.new(2)
  for _ in 0..5_000 {
    (steps, pieces) = crowded_notice(edit rng)
    rows = random_decisions(edit rng, write_original(steps).0, translated(pieces))
    check_rules(steps, pieces, rows)
  }
}
