import ./marks

fn range(start: Size, end: Size) -> Range { Range { start, end } }

// Each of the original's three letters is paired with the byte at 1, 3 or 5.
fn outcomes(
  original: Str,
  stretches: [List<Range>],
  review_states: [ReviewState] = [],
) -> List<Outcome> {
  spans = marks.parse(original).spans
  requests = List.filled_by(spans.size, at => Request {
    span: spans[at],
    stretches: stretches[at],
    review_state: review_states.get(at) else :undecided,
  })

  pairs = List.filled_by(3, at => Match {
    original: range(at, at + 1),
    translation: range(2 * at + 1, 2 * at + 2),
  })

  decide(requests, pairs)
}

test "a span with no pair is not placed, whatever is proposed" {
  expect outcomes("xyz<b>w</b>", [[range(0, 6)]]) == [:no_pair]
  expect outcomes("x<b></b>yz", [[range(0, 6)]]) == [:no_pair]
}

test "a stretch that has none of the span's pairs is passed over" {
  expect outcomes("<b>x</b>yz", [[range(2, 6), range(0, 2)]]) == [:placed(range(0, 2))]
}

test "a span that would cross another takes its next choice, or stays unplaced" {
  expect outcomes("<b>x</b><b>y</b>z", [[range(0, 3)], [range(2, 4), range(3, 4)]])
    == [:placed(range(0, 3)), :placed(range(3, 4))]
  expect outcomes("<b>x</b><b>y</b>z", [[range(0, 3)], [range(2, 4)]])[1] == :no_room
}

test "a link may end up inside bold, but not inside or around a link" {
  expect outcomes("<b>x</b><a>y</a>z", [[range(0, 6)], [range(3, 4)]])[1] == :placed(range(3, 4))
  expect outcomes("<a>x</a><a>y</a>z", [[range(0, 6)], [range(3, 4)]])[1] == :no_room
  expect outcomes("<a>x</a><a>y</a>z", [[range(1, 2)], [range(0, 6)]])[1] == :no_room
}

test "an inner span stays inside its outer one" {
  expect outcomes("<b>x<a>y</a></b>z", [[range(1, 4)], [range(0, 6), range(3, 4)]])[1]
    == :placed(range(3, 4))
  expect outcomes("<b>x<a>y</a></b>z", [[range(1, 2)], [range(3, 4)]])[1] == :no_room
}

fn ok(start: Size, end: Size) -> ReviewState { :decided(:ok(range(start, end))) }

test "a decision needs no pair, and beats what's proposed" {
  expect outcomes("xyz<b>w</b>", [[]], [ok(4, 5)]) == [:placed(range(4, 5))]
  expect outcomes("<b>x</b>yz", [[range(0, 2)]], [ok(4, 5)]) == [:placed(range(4, 5))]
  expect outcomes("<b>x</b>yz", [[range(0, 2)]], [:decided(:drop)]) == [:dropped]
  expect outcomes("<b>x</b>yz", [[range(0, 2)]], [:outdated]) == [:placed(range(0, 2))]
}

test "of two decisions that can't nest, the later one has no room, and no second choice" {
  original = each("<b>x</b><b>y</b>z", "<b>x<a>y</a></b>z")
  expect outcomes(original, [[], [range(3, 4)]], [ok(0, 4), ok(3, 6)])
    == [:placed(range(0, 4)), :no_room]
}

test "an undecided span gives way to a decision, even a later one" {
  expect outcomes("<b>x</b><b>y</b>z", [[range(0, 4), range(1, 2)], []], [:undecided, ok(3, 6)])
    == [:placed(range(1, 2)), :placed(range(3, 6))]
  expect outcomes("<b>x<a>y</a></b>z", [[range(1, 4)], []], [:undecided, ok(5, 6)])
    == [:no_room, :placed(range(5, 6))]
}

test "a decision that wasn't placed is in nobody's way" {
  expect outcomes("<a>x</a><a>y</a><a>z</a>", [[], [], [range(5, 6)]], [ok(0, 2), ok(1, 6)])
    == [:placed(range(0, 2)), :no_room, :placed(range(5, 6))]
}
