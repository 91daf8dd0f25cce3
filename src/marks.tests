fn spans_of(marked: Str) -> List<Text> {
  parsed = parse(marked)
  parsed.spans.map(span => "{span.opening}{span.range.of_text(parsed.text)}")
}

test "spans are listed as they open, with their tags as written" {
  marked = `<STRONG>Call <a href="tel:000" lang="en">000</a></strong> if <b>fire</b> is < 1 km`
  expect parse(marked).text == "Call 000 if fire is < 1 km"
  expect spans_of(marked) == ["<STRONG>Call 000", `<a href="tel:000" lang="en">000`, "<b>fire"]
}

test "marks that could hide or lose a span are refused" {
  expect parse("<b>go") fails :never_closed("<b>")
  expect parse("go</b>") fails :unexpected_closing("</b>")
  expect parse("<b><a>go</b></a>") fails :unexpected_closing("</b>")
  expect parse("<a><b><a>go</a></b></a>") fails :link_in_link
  expect parse("<i>go</i>") fails :unknown_tag("<i>")
  expect parse("</>") fails :unknown_tag("</>")
  expect parse("go <b") fails :unfinished_tag
  expect parse(`<a href="x>y">go</a>`) fails :unfinished_tag
}

test "a tag isn't cut off inside a value, whichever quotation marks it has" {
  expect parse(
    each(
      `<a title='Plan > Kit'>go</a>`,
      `<a href='tel:000>go</a>`,
      `<a title='5"' href="x>y">go</a>`,
    )
  ) fails :unfinished_tag
}

test "plain text may have <, > and &, but nothing like a tag" {
  expect PlainText.of(each("", "<", "a < b > c & d", "<5", "<안내>", "**")) is not none
  expect PlainText.of(each("<b>", "x</", "<script", "<!--")) is none
}

test "the order in which spans are given doesn't matter" {
  parsed = parse("<b>a<a>b</a></b><b>c</b>")
  expect render("abc", parsed.spans.reversed()) == "<b>a<a>b</a></b><b>c</b>"
}

type Step = letter | angle | open(Element) | close

test "writing undoes reading" (steps: List<Step>) {
  var marked = "", open = List<Element>()
  for step in steps {
    match step {
      :letter => marked.add("é")
      :angle => marked.add("< >")
      :open(element) => if not (element.is_link and open.has(:a)) {
        marked.add("<{element.name}>")
        open.push(element)
      }
      :close => if open.pop() is some(element) { marked.add("水</{element.name}>") }
    }
  }

  for element in reverse open { marked.add("水</{element.name}>") }
  parsed = parse(marked)
  expect render(parsed.text, parsed.spans) == marked
}

table Quote | text: Str {
  bare      | ""
  single    | "'"
  double    | "\""
}

table ValuePart | text: Str {
  letter        | "x"
  space         | " "
  equals        | "="
  slash         | "/"
  angle         | ">"
  single        | "'"
  double        | "\""
}

data Attribute { quote: Quote, value: List<ValuePart>, is_spaced: Bool }

// Leaves out whatever would end the value early.
fn Attribute.written(self) -> Text {
  parts = @value.filter(part => match @quote {
    :bare => part is :letter | :equals | :slash | :single
    else => part.text != @quote.text
  })

  equals = if @is_spaced { " = " } else { "=" }
  " name{equals}{@quote.text}x{parts.map(part => part.text).join("")}{@quote.text}"
}

// The claims take a tag to end at its first >, so this checks that a browser would agree.
test "a tag is copied whole or refused, whatever its attributes" (attributes: List<Attribute>) {
  start = "<a{attributes.map(attribute => attribute.written()).join("")}"
  if start.has('>') {
    expect parse("{start}>go</a>") fails :unfinished_tag
  } else {
    expect spans_of("{start}>go</a>") == ["{start}>go"]
  }

  expect parse("{start} href={each("'", "\"")}x>go</a>") fails :unfinished_tag
}

test "any text is either read or refused" (before: Text, after: Text) {
  _ = parse("{before}<{each("", "b>", "/a", "a href=\"")}{after}") catch _ { return }
}

fn openings_in(marked: Str) -> List<Text> {
  find_openings(marked).map(tag => copy tag.of_text(marked))
}

test "every opening tag is found in a text that's refused" {
  expect openings_in("<p><B>é</p> <strong><a href=x>") == ["<B>", "<strong>", "<a href=x>"]
  expect openings_in("x<y <b>1</b> <a href='é here</a> <b") == ["<b>", "<a href='é here", "<b"]
  expect openings_in("<br><article></b></a> < b> <!b> <").is_empty()
}

test "a stray tag hides no span, wherever it is" (spans: List<(Element, Bool)>) {
  stray = each("<p>", "</b>", "<p class='x", "x<y ", "<!--", "</")
  var marked = ""
  for (element, has_stray) in spans {
    if has_stray { marked.add(stray) }
    marked.add("<{element.name}>水</{element.name}>")
  }

  expect openings_in(marked + stray) == spans.map(((element, _)) => "<{element.name}>")
}
