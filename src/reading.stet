// Defines which spans a reader finds in a marked text, for the claims. None of this runs.
import ./removal { ends_at_first_angle, has_no_tag, is_one_tag, starts_tag }

// `at` counts the bytes before the tag, leaving out other tags.
pub spec data FoundTag { at: Int, text: List<u8> }

pub spec fn tags_in(marked: [u8]) -> [FoundTag] { scan(marked, 0, []) }

// The tags in the rest of a text, which has `at` bytes outside tags before it.
pub spec fn tags_from(rest: [u8], at: Int) -> [FoundTag] { scan(rest, at, []) }

// `partial` is what has been read of a tag, if one has started.
spec fn scan(marked: [u8], at: Int, partial: [u8]) -> [FoundTag] {
  if marked.size == 0 { return [] }
  if partial.size == 0 and not starts_tag(marked, 0) { return scan(marked[1..], at + 1, []) }
  if marked[0] != '>' { return scan(marked[1..], at, partial + [marked[0]]) }
  [FoundTag { at, text: partial + ['>'] }] + scan(marked[1..], at, [])
}

pub spec data FoundSpan { opening: FoundTag, closing: FoundTag? }

// The spans are in the order in which they open, and `open` has the positions of the unclosed ones.
pub spec data Reading { spans: List<FoundSpan>, open: List<Int> }

// A closing tag ends the last span that's still open, as in HTML. Returns none if there's no such
// span.
pub spec fn after_tag(before: Reading, tag: FoundTag) -> Reading? {
  Reading { spans, open } = before
  if not tag.text.starts_with("</") {
    return Reading {
      spans: spans + [FoundSpan { opening: tag, closing: none }],
      open: open + [spans.size],
    }
  }

  last = try open.last()
  span = try spans.get(last)
  Reading {
    spans: spans.with_item_at(last, FoundSpan { ..span, closing: tag }),
    open: open[..open.size - 1],
  }
}

pub spec fn read(tags: [FoundTag]) -> Reading? {
  last = tags.last() else return Reading { spans: [], open: [] }
  after_tag(try read(tags[..tags.size - 1]), last)
}

proof fn splits_after_tag(marked: [u8], rest: [u8], at: Int, partial: [u8]) {
  require marked.size > 0, marked[marked.size - 1] == '>'
  claim scan(marked + rest, at, partial)
    == scan(marked, at, partial) + scan(rest, at + removal.scan(marked, partial.size > 0).size, [])

  if marked.size > 1 {
    splits_after_tag(marked[1..], rest, at + 1, [])
    splits_after_tag(marked[1..], rest, at, partial + [marked[0]])
    splits_after_tag(marked[1..], rest, at, [])
  }
}

proof fn text_is_passed(text: [u8], rest: [u8], at: Int) {
  require has_no_tag(text), rest.size == 0 or rest[0] == '<'
  claim scan(text + rest, at, []) == scan(rest, at + text.size, [])

  if text.size > 0 { text_is_passed(text[1..], rest, at + 1) }
}

proof fn tag_is_found(tail: [u8], at: Int, partial: [u8]) {
  require ends_at_first_angle(tail), partial.size > 0 or starts_tag(tail, 0)
  claim scan(tail, at, partial) == [FoundTag { at, text: partial + tail }]

  if tail.size > 1 { tag_is_found(tail[1..], at, partial + [tail[0]]) }
}

pub proof fn add_text_and_tag(marked: [u8], text: [u8], start: Int, end: Int, tag: [u8]) {
  require has_no_tag(text), is_one_tag(tag), 0 <= start <= end <= text.size
  require removal.stands_for(marked, text[..start])
  claim tags_in(marked + text[start..end] + tag)
    == tags_in(marked) + [FoundTag { at: end, text: tag }]

  text_is_passed(text[start..end], tag, start)
  tag_is_found(tag, end, [])
  if marked.size > 0 { splits_after_tag(marked, text[start..end] + tag, 0, []) }
}

pub proof fn add_last_text(marked: [u8], text: [u8], start: Int) {
  require has_no_tag(text), 0 <= start <= text.size, removal.stands_for(marked, text[..start])
  claim tags_in(marked + text[start..]) == tags_in(marked)

  text_is_passed(text[start..], [], start)
  if marked.size > 0 { splits_after_tag(marked, text[start..], 0, []) }
}

pub proof fn skip_text(rest: [u8], size: Int, at: Int) {
  require 0 <= size <= rest.size, has_no_tag(rest[..size]), size == rest.size or rest[size] == '<'
  claim removal.without_tags(rest) == rest[..size] + removal.without_tags(rest[size..])
  claim tags_from(rest, at) == tags_from(rest[size..], at + size)
}

pub proof fn skip_tag(rest: [u8], tag: [u8], at: Int) {
  require is_one_tag(tag), tag.is_prefix_of(rest)
  claim removal.without_tags(rest) == removal.without_tags(rest[tag.size..])
  claim tags_from(rest, at) == [FoundTag { at, text: tag }] + tags_from(rest[tag.size..], at)

  removal.tag_is_removed(tag)
  removal.splits_after_tag(tag, rest[tag.size..], false)
  tag_is_found(tag, at, [])
  splits_after_tag(tag, rest[tag.size..], at, [])
}

pub proof fn read_one_more(tags: [FoundTag], next: FoundTag) {
  claim if read(tags) is some(found) { read(tags + [next]) == after_tag(found, next) }
}
