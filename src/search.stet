// Chooses which copies of a term in the translation to compare with each mention in the original.
// Comparing them all would take quadratic time on a long text.
import ./terms { Mention, Shared }

// A mention is compared with this many copies on each side of where it's expected.
pub const width = 24

// Returns the word of the translation that a mention would be at if the word order were kept.
pub fn expected_start(mention: Mention, original_size: Int, translation_size: Int) -> Int {
  mention.words.start * translation_size / original_size
}

// Returns the positions of up to `reach` of the copies on each side of the word at `at`.
fn around(at: Int, reach: Int, copies: [Size], mentions: [Mention]) -> List<Int> {
  middle = copies.partition_point(each => mentions[each].words.start < at)
  start = max(middle - reach, 0)
  List.filled_by(min(2 * reach, copies.size - start), offset => start + offset)
}

// The translation's mentions of each term, from left to right.
type Copies = Map<Size, List<Size>>

// Returns the positions of the ones to compare, among the copies of the mention's term. `rare` are
// the original's mentions of the terms that have few copies.
fn positions_for(
  mention: Mention,
  expected: Int,
  rare: [Mention],
  by_term: Copies,
  mentions: [Mention],
) -> List<Int> {
  copies = by_term[mention.term]
  var positions = around(expected, width, copies, mentions)

  // In a long list that was reordered, a copy is where the rare terms beside it went.
  next = rare.partition_point(each => each.words.start < mention.words.start)
  for guide in rare[max(next - 1, 0)..].first_items(2) {
    places = by_term[guide.term]
    for place in places {
      positions.append(
        around(mentions[place].words.start, width.ceil_div(places.size), copies, mentions)
      )
    }
  }

  positions.sort()
  positions.dedup()
  positions
}

// Lists, for each mention in the original, some mentions of its term in the translation. The sizes
// count each text's words.
pub fn options_for(shared: Shared, original_size: Int, translation_size: Int) -> List<List<Size>> {
  claim result.size == shared.original.size
  claim every index, mention in shared.original {
    every other in result[index] {
      other < shared.translation.size and shared.translation[other].term == mention.term
    }
  }

  var by_term = Copies()
  for index, mention in shared.translation {
    invariant every term, indexes in by_term {
      every each in indexes { each < index and shared.translation[each].term == term }
    }

    by_term.get_or_insert(mention.term, []).push(index)
  }

  rare = shared.original.filter(mention => by_term[mention.term].size <= width)
  shared.original.map(mention => {
    copies = by_term[mention.term]
    if copies.size <= width { return copies }
    expected = expected_start(mention, original_size, translation_size)
    positions_for(mention, expected, rare, by_term, shared.translation).map(at => copies[at])
  })
}
