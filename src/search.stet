// Chooses which copies of a term in the translation to compare with each mention in the original.
// Comparing them all would take quadratic time on a long text.
import ./terms { Mention, Shared }

// A mention is compared with this many copies on each side of where it's expected.
pub const width = 24

// Returns the word of the translation that a mention would be at if the word order were kept.
pub fn expected_start(mention: Mention, original_size: Int, translation_size: Int) -> Int {
  mention.words.start * translation_size / original_size
}

// Returns up to `reach` of the copies on each side of the word at `at`.
fn around(at: Int, reach: Int, copies: [Size], mentions: [Mention]) -> [Size] {
  middle = copies.partition_point(each => mentions[each].words.start < at)
  copies[max(middle - reach, 0)..].first_items(2 * reach)
}

// Lists, for each mention in the original, some mentions of its term in the translation. The sizes
// count each text's words.
pub fn options_for(shared: Shared, original_size: Int, translation_size: Int) -> List<List<Size>> {
  var by_term = Map<Size, List<Size>>()
  for index, mention in shared.translation { by_term.get_or_insert(mention.term, []).push(index) }

  // In a long list that was reordered, a copy is where the rare terms beside it went.
  rare = shared.original.filter(mention => by_term[mention.term].size <= width)
  shared.original.map(mention => {
    copies = by_term[mention.term]
    if copies.size <= width { return copies }
    expected = expected_start(mention, original_size, translation_size)
    var options = copy around(expected, width, copies, shared.translation)
    next = rare.partition_point(each => each.words.start < mention.words.start)
    for guide in rare[max(next - 1, 0)..].first_items(2) {
      places = by_term[guide.term]
      for place in places {
        at = shared.translation[place].words.start
        options.extend(around(at, width.ceil_div(places.size), copies, shared.translation))
      }
    }

    options.sort()
    options.dedup()
    options
  })
}
