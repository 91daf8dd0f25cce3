// Keeps the reviewer's decisions, and finds the one for each span. All ranges count bytes.
//
// A decision is always the reviewer's. It says which span it's about, and its action says what to
// do with it. A span's review state says whether it has one. What the program then made of the span
// is its verdict, in carry.stet.
import ./inputs { FilledRow, NoticeRow }
import ./marks { Marked, Span }
import ./ranges { Range }

// A span of an original that's known from the context.
pub data Spot { mark: Text, place: Range }

pub fn spot_of(span: Span) -> Spot { Spot { mark: span.opening, place: span.range } }

pub type Action = ok(stretch: Range) | drop

// A row that the reviewer filled in, once it's understood. The texts have no tags or brackets.
pub data Decision { original: Text, spot: Spot, translation: Text, action: Action }

// What the reviewer has said about a span.
pub type ReviewState =
  | undecided
  | outdated  // It was decided, but only for another translation.
  | decided(Action)

// The position of the last row for each translation of each span of one original.
type LastRows = Map<Spot, Map<Text, Size>>

pub type Decisions {
  pub readonly rows: List<Decision> = [],  // in the order in which they were given
  by_original: Map<Text, LastRows> = Map(),
}
  claim every at, row in @rows {
    last_row(@by_original, row.original, row.spot, row.translation) is some(last) and at <= last
  }

  claim every original, spots in @by_original {
    every spot, translations in spots {
      not translations.is_empty() and every translation, at in translations {
        at < @rows.size
          and @rows[at].original == original
          and @rows[at].spot == spot
          and @rows[at].translation == translation
      }
    }
  }

fn last_row(
  by_original: Map<Text, LastRows>,
  original: Str,
  spot: Spot,
  translation: Str,
) -> Size? {
  (try (try by_original.get(original)).get(spot)).get(translation)
}

pub fn Decisions.new(take rows: List<Decision> = []) -> Decisions {
  claim result.rows == old rows

  var decisions = Decisions {}
  for row in take rows { decisions.add(row) }
  decisions
}

fn Decisions.add(edit self, take row: Decision) {
  claim @rows == old @rows + [old row]

  edit spots = @by_original.get_or_insert(row.original, Map())
  spots.get_or_insert(row.spot, Map()).put(row.translation, @rows.size)
  @rows.push(row)
}

spec fn is_about(row: Decision, original: Str, span: Span) -> Bool {
  row.spot.mark == span.opening and row.original == original and row.spot.place == span.range
}

spec fn fits(row: Decision, original: Str, span: Span, translation: Str) -> Bool {
  is_about(row, original, span) and row.translation == translation
}

// The state is what these rows say about the span. The last one that fits wins.
pub spec fn is_state_of(
  review_state: ReviewState,
  rows: [Decision],
  original: Str,
  span: Span,
  translation: Str,
) -> Bool {
  match review_state {
    :undecided => every row in rows { not is_about(row, original, span) }
    :outdated => (any row in rows { is_about(row, original, span) })
      and every row in rows { not fits(row, original, span, translation) }
    :decided(action) => any at, row in rows {
      fits(row, original, span, translation)
        and row.action == action
        and every later in at + 1..rows.size { not fits(rows[later], original, span, translation) }
    }
  }
}

// What the rows have on one span.
type Lookup = no_row | other_translation | last_fit(at: Size)

fn look_up(spots: LastRows, span: Span, translation: Str) -> Lookup {
  translations = spots.get(spot_of(span)) else return :no_row
  if translations.get(translation) is some(at) { :last_fit(at) } else { :other_translation }
}

// Returns each span's state.
pub fn Decisions.review_states(self, original: Marked, translation: Str) -> List<ReviewState> {
  claim result.size == original.spans.size
  claim every at, span in original.spans {
    is_state_of(result[at], @rows, original.text, span, translation)
  }

  spots = @by_original.get(original.text)
    else return List.filled(original.spans.size, ReviewState.undecided)
  original.spans.map(span => match look_up(spots, span, translation) {
    :no_row => ReviewState.undecided
    :other_translation => :outdated
    :last_fit(at) => :decided(@rows[at].action)
  })
}

// Each of those rows has a decision that's among these.
pub spec fn Decisions.has_all(self, filled: [FilledRow]) -> Bool {
  every each in filled { each.decision is some(row) and @rows.has(row) }
}

// Returns the line of the first row whose decision isn't among these.
pub fn Decisions.find_missing(self, filled: [FilledRow]) -> Size? {
  claim (result is none) == @has_all(filled)

  given = Set.of(@rows)
  filled.first_where(each => not (each.decision is some(row) and given.has(row)))?.line
}

// Counts the rows that fit no span of a usable notice. One that lost to a later row does fit.
pub fn Decisions.count_unused(self, notices: [NoticeRow]) -> Size {
  var used = Set<Size>()
  for given in notices {
    :usable(notice) = given else continue
    spots = @by_original.get(notice.original.text) else continue
    for span in notice.original.spans {
      if look_up(spots, span, notice.translation) is :last_fit(at) { used.add(at) }
    }
  }

  @rows.count(row => {
    last = last_row(@by_original, row.original, row.spot, row.translation)
      else panic("every row can be found")
    not used.has(last)
  })
}
