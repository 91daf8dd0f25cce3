// Defines what it means to remove the marks from a text, for the claims. None of this runs.

pub spec fn starts_tag(bytes: [u8], at: Int) -> Bool {
  0 <= at < bytes.size - 1
    and bytes[at] == '<'
    and bytes[at + 1] is 'a'..='z' | 'A'..='Z' | '/' | '!' | '?'
}

// Deletes everything from the start of each tag to the next >.
pub spec fn without_tags(marked: [u8]) -> [u8] { scan(marked, false) }

pub spec fn scan(marked: [u8], is_in_tag: Bool) -> [u8] {
  if marked.size == 0 { return [] }
  if is_in_tag or starts_tag(marked, 0) { return scan(marked[1..], marked[0] != '>') }
  [marked[0]] + scan(marked[1..], false)
}

pub spec fn has_no_tag(bytes: [u8]) -> Bool {
  every at in 0..bytes.size { not starts_tag(bytes, at) }
}

pub spec fn ends_at_first_angle(bytes: [u8]) -> Bool {
  bytes.size > 0 and every at in 0..bytes.size { (bytes[at] == '>') == (at == bytes.size - 1) }
}

pub spec fn is_one_tag(bytes: [u8]) -> Bool { starts_tag(bytes, 0) and ends_at_first_angle(bytes) }

// Removing the tags from `marked` leaves `plain`, and nothing that's added to it can change that.
pub spec fn stands_for(marked: [u8], plain: [u8]) -> Bool {
  without_tags(marked) == plain and (marked.size == 0 or marked[marked.size - 1] == '>')
}

pub proof fn splits_after_tag(marked: [u8], rest: [u8], is_in_tag: Bool) {
  require marked.size > 0, marked[marked.size - 1] == '>'
  claim scan(marked + rest, is_in_tag) == scan(marked, is_in_tag) + without_tags(rest)

  if marked.size > 1 {
    splits_after_tag(marked[1..], rest, true)
    splits_after_tag(marked[1..], rest, false)
  }
}

// A < at the end of the text can't start a tag, since a mark or nothing follows it.
pub proof fn text_is_kept(text: [u8], rest: [u8]) {
  require has_no_tag(text), rest.size == 0 or rest[0] == '<'
  claim without_tags(text + rest) == text + without_tags(rest)

  if text.size > 0 { text_is_kept(text[1..], rest) }
}

pub proof fn tag_is_removed(tail: [u8]) {
  require ends_at_first_angle(tail)
  claim scan(tail, true) == []

  if tail.size > 1 { tag_is_removed(tail[1..]) }
}

pub proof fn add_text_and_tag(marked: [u8], text: [u8], start: Int, end: Int, tag: [u8]) {
  require has_no_tag(text), is_one_tag(tag), 0 <= start <= end <= text.size
  require stands_for(marked, text[..start])
  claim stands_for(marked + text[start..end] + tag, text[..end])

  text_is_kept(text[start..end], tag)
  tag_is_removed(tag)
  if marked.size > 0 { splits_after_tag(marked, text[start..end] + tag, false) }
}

pub proof fn add_last_text(marked: [u8], text: [u8], start: Int) {
  require has_no_tag(text), 0 <= start <= text.size, stands_for(marked, text[..start])
  claim without_tags(marked + text[start..]) == text

  text_is_kept(text[start..], [])
  if marked.size > 0 { splits_after_tag(marked, text[start..], false) }
}
