// Reads and writes text that's marked with <b>, <strong> and <a …>.
part proofs/marks

import ./ranges { Range }
import ./reading { FoundSpan, FoundTag, Reading }
import ./removal

pub table Element | is_link: Bool {
  b               | false
  strong          | false
  a               | true
}

// A whole tag, from its < to its >.
pub type Tag = Text where is_tag(it)

pub type OpeningTag = Tag where not it.starts_with("</")

// Text in which nothing could be taken for a tag.
pub type PlainText = Text where is_plain(it)

// `opening` is the tag as it was written, so that a link keeps its address and other attributes.
pub data Span { element: Element, opening: OpeningTag, range: Range }

// The spans are in the order in which they open, and their ranges count bytes of `text`.
pub data Marked { text: Text, spans: List<Span> }

pub type MarkError =
  | unfinished_tag
  | unknown_tag(Text)
  | unexpected_closing(Text)
  | never_closed(Text)
  | link_in_link

pub fn MarkError.message(self) -> Text {
  match self {
    :unfinished_tag => "a tag is missing its > or a quotation mark"
    :unknown_tag(tag) => "{tag} isn't <b>, <strong> or <a>"
    :unexpected_closing(tag) => "{tag} doesn't close the last tag that was opened"
    :never_closed(tag) => "{tag} is never closed"
    :link_in_link => "a link is inside another link"
  }
}

// A browser reads < as the start of a tag only before one of these, so "< 5 km" is plain text.
fn can_start_tag(byte: u8) -> Bool { byte is 'a'..='z' | 'A'..='Z' | '/' | '!' | '?' }

fn has_tag_at(bytes: [u8], at: Size) -> Bool {
  at < bytes.size - 1 and bytes[at] == '<' and can_start_tag(bytes[at + 1])
}

fn is_plain(bytes: [u8]) -> Bool {
  claim result == removal.has_no_tag(bytes)

  for at in 0..bytes.size {
    if has_tag_at(bytes, at) { return false }
  }

  true
}

fn is_tag(bytes: [u8]) -> Bool {
  claim result == removal.is_one_tag(bytes)

  has_tag_at(bytes, 0) and bytes.find('>') == bytes.size - 1
}

// Where a browser is, as it reads a tag's attributes.
type Place = between | name | before_value | bare_value | quoted(u8)

// Returns none for a quotation mark or an = that's out of place.
fn Place.after(self, byte: u8) -> Place? {
  match (self, byte) {
    (:quoted(quote), _) => if byte == quote { :between } else { self }
    (:before_value, '"' | '\'') => :quoted(byte)
    (_, '"') | (:between | :name, '\'') | (:between, '=') => none
    (:bare_value, _) if byte.is_space() => :between
    (_, _) if byte.is_space() => self
    (:before_value | :bare_value, _) => :bare_value
    (:name, '=') => :before_value
    (_, '/') => :between
    else => :name
  }
}

// Returns false if the > is inside a value, or a quotation mark lacks its partner.
fn has_whole_values(tag: [u8]) -> Bool {
  var place = Place.between
  for byte in tag[tag.find_where(each => each.is_space()) else tag.size..] {
    place = place.after(byte) else return false
  }

  place is not :quoted(_)
}

fn read_tag(rest: Str) -> Tag {
  claim if succeeds { result.bytes.is_prefix_of(rest.bytes) }

  end = rest.find('>') else fail MarkError.unfinished_tag
  tag = rest[..end + 1]
  if not has_whole_values(tag) { fail MarkError.unfinished_tag }
  tag
}

fn element_of(tag: Str) -> Element {
  name = tag.trim_prefix("<").trim_prefix("/").trim_suffix(">").words().first() else ""
  Element.from_name(name.lower_ascii()) else fail MarkError.unknown_tag(tag)
}

// Reading these tags finds these spans and no others, however the closing tags are spelled.
spec fn are_read_from(spans: [Span], tags: [FoundTag]) -> Bool {
  reading.read(tags) is some(found) and found.spans.size == spans.size and every at, span in spans {
    found.spans[at].opening == span.opening_found()
      and found.spans[at].closing is some(closing)
      and closing.at == span.range.end
  }
}

pub fn parse(marked: Str) -> Marked {
  claim if succeeds { result.text.bytes == removal.without_tags(marked) }
  claim if succeeds { are_read_from(result.spans, reading.tags_in(marked)) }

  spec var tags: [FoundTag] = []
  var text = "", spans = List<Span>(), open = List<Size>(), is_in_link = false, rest = marked
  while not rest.is_empty() {
    invariant removal.without_tags(marked) == text.bytes + removal.without_tags(rest)
    invariant reading.tags_in(marked) == tags + reading.tags_from(rest, text.size)
    invariant is_partly_read(tags, spans, open)

    if not has_tag_at(rest, 0) {
      size = 1 + rest.bytes[1..].find_or_end('<')
      proof reading.skip_text(rest, size, text.size)
      text.add(rest[..size])
      rest = rest[size..]
      continue
    }

    tag = read_tag(rest)
    proof reading.skip_tag(rest, tag, text.size)
    proof reading.read_one_more(tags, FoundTag { at: text.size, text: tag.bytes })
    spec tags += [FoundTag { at: text.size, text: tag.bytes }]
    rest = rest[tag.size..]
    element = element_of(tag)
    if tag.starts_with("</") {
      edit span = spans[open.pop() else fail MarkError.unexpected_closing(tag)]
      if span.element != element { fail MarkError.unexpected_closing(tag) }
      span.range.end = text.size
      if element.is_link { is_in_link = false }
    } else {
      if element.is_link and is_in_link { fail MarkError.link_in_link }
      if element.is_link { is_in_link = true }
      open.push(spans.size)
      spans.push(Span { element, opening: tag, range: Range { start: text.size, end: text.size } })
    }
  }

  if open.last() is some(index) { fail MarkError.never_closed(spans[index].opening) }
  Marked { text, spans }
}

// Finds each tag that would open a span, in a text that `parse` refuses. A tag that's missing its >
// ends before the next <, so that it can't hide another.
pub fn find_openings(marked: Str) -> List<Range> {
  var openings = List<Range>()
  for start in 0..marked.size {
    if not has_tag_at(marked, start) or marked[start + 1] == '/' { continue }
    limit = start + 1 + marked.bytes[start + 1..].find_or_end('<')
    end = if marked[start..limit].find('>') is some(at) { start + at + 1 } else { limit }
    _ = element_of(marked[start..end]) catch _ { continue }
    openings.push(Range { start, end })
  }

  openings
}

data Insertion { at: Size, tag: Tag }

fn Span.closing(self) -> Insertion { Insertion { at: @range.end, tag: "</{@element.name}>" } }

spec fn Span.opening_found(self) -> FoundTag { FoundTag { at: @range.start, text: @opening.bytes } }

spec fn Span.closing_found(self) -> FoundTag {
  FoundTag { at: @range.end, text: "</{@element.name}>".bytes }
}

spec fn opens_before(first: Range, second: Range) -> Bool {
  first.start < second.start or (first.start == second.start and first.end > second.end)
}

// Of two spans with the same range, the first goes outside.
pub fn in_opening_order(spans: [Span]) -> List<Span> {
  claim is_permutation(result, spans)
  claim result.sorted((a, b) => opens_before(a.range, b.range))
  claim keeps_ties(result, spans, (a, b) => opens_before(a.range, b.range))

  spans.sorted_by(each => (each.range.start, -each.range.end))
}

// Reading these tags finds these spans and no others, in this order and all closed.
pub spec fn are_tags_of(tags: [FoundTag], spans: [Span]) -> Bool {
  reading.read(tags) is some(found) and found.spans.size == spans.size and every at, span in spans {
    found.spans[at] == FoundSpan { opening: span.opening_found(), closing: span.closing_found() }
  }
}

// Lists the tags from left to right.
fn insertions_for(spans: [Span]) -> List<Insertion> {
  claim are_tags_of(as_found(result), in_opening_order(spans))

  ordered = in_opening_order(spans)
  var insertions = List<Insertion>(), closings = List<Insertion>()
  for count, span in ordered {
    invariant is_partly_written(insertions, closings, ordered[..count])

    while closings.last() is some(closing) and closing.at <= span.range.start {
      invariant is_partly_written(insertions, closings, ordered[..count])

      proof closes_last(insertions, closings, ordered[..count])
      insertions.push(closing)
      _ = closings.pop()
    }

    opening = Insertion { at: span.range.start, tag: span.opening }
    closing = span.closing()
    proof opens_next(insertions, closings, ordered[..count], span, opening, closing)
    insertions.push(opening)
    closings.push(closing)
  }

  while closings.last() is some(closing) {
    invariant is_partly_written(insertions, closings, ordered)

    insertions.push(closing)
    _ = closings.pop()
  }

  insertions
}

// Adds the spans' tags to the text. The spans may be in any order, but must not cross.
pub fn render(text: PlainText, spans: [Span]) -> Text {
  claim removal.without_tags(result) == text.bytes

  claim are_tags_of(reading.tags_in(result), in_opening_order(spans))

  insertions = insertions_for(spans)
  var marked = "", done: Size = 0
  for count, insertion in insertions {
    // What has been written is the text so far, with whole tags in it.
    invariant done <= text.size and removal.stands_for(marked, text.bytes[..done])
    invariant reading.tags_in(marked) == as_found(insertions[..count])

    between = text[done..insertion.at]
    proof removal.add_text_and_tag(marked, text, done, insertion.at, insertion.tag)
    proof reading.add_text_and_tag(marked, text, done, insertion.at, insertion.tag)
    marked.add(between)
    marked.add(insertion.tag)
    done = insertion.at
  }

  proof removal.add_last_text(marked, text, done)
  proof reading.add_last_text(marked, text, done)
  marked.add(text[done..])
  marked
}
