// Decides where each span goes. Other modules only propose stretches, so the rules here hold
// whatever they come up with. All ranges count bytes.
import ./decisions { ReviewState }
import ./marks { Span }
import ./pairs { Match }
import ./ranges { Range }

// A span of the original, and the stretches of the translation that it could go on, best first.
pub data Request { span: Span, stretches: List<Range>, review_state: ReviewState = :undecided }

pub type Outcome =
  | placed(stretch: Range)
  | no_pair  // None of the span's words has a pair.
  | no_room  // Every stretch was refused, or the one that the reviewer chose.
  | dropped  // The reviewer left it unmarked.

// The rules are spelled out in bytes here, so that they share no helper with the code.
spec fn is_inside(inner: Range, outer: Range) -> Bool {
  outer.start <= inner.start and inner.end <= outer.end
}

spec fn share_a_byte(a: Range, b: Range) -> Bool {
  a.start < b.end and b.start < a.end and a.start < a.end and b.start < b.end
}

pub spec fn is_evidence(pair: Match, span: Span, stretch: Range) -> Bool {
  share_a_byte(pair.original, span.range) and is_inside(pair.translation, stretch)
}

// `earlier` opens before `later` in the original, and they were placed at `first` and `second`.
pub spec fn nest_properly(earlier: Span, first: Range, later: Span, second: Range) -> Bool {
  are_apart = first.end <= second.start or second.end <= first.start
  are_links = earlier.element.is_link and later.element.is_link
  if is_inside(later.range, earlier.range) { return is_inside(second, first) and not are_links }
  are_apart or (not are_links and (is_inside(second, first) or is_inside(first, second)))
}

// The reviewer's spans take their turns first, and the others follow.
spec fn turn_of(requests: [Request], at: Int) -> Int {
  if requests[at].review_state is :decided(_) { at } else { requests.size + at }
}

// On this stretch, the span at `at` nests with each one that was placed before its turn.
spec fn fits_among(requests: [Request], outcomes: [Outcome], at: Int, stretch: Range) -> Bool {
  every other, outcome in outcomes {
    if outcome is :placed(taken) and turn_of(requests, other) < turn_of(requests, at) {
      if other < at {
        nest_properly(requests[other].span, taken, requests[at].span, stretch)
      } else {
        nest_properly(requests[at].span, stretch, requests[other].span, taken)
      }
    }
  }
}

// An outcome is right for the request at `at`. A decision is followed, nothing else is placed
// without evidence, nothing breaks the nesting, and nothing is given up without cause.
spec fn is_right(
  outcome: Outcome,
  requests: [Request],
  outcomes: [Outcome],
  at: Int,
  pairs: [Match],
) -> Bool {
  Request { span, stretches, review_state } = requests[at]
  match (review_state, outcome) {
    (:decided(:drop), _) => outcome == :dropped
    (:decided(:ok(chosen)), _) => if fits_among(requests, outcomes, at, chosen) {
      outcome == :placed(chosen)
    } else {
      outcome == :no_room
    }
    (_, :placed(stretch)) => pairs.any(pair => is_evidence(pair, span, stretch))
      and fits_among(requests, outcomes, at, stretch)
    (_, :no_pair) => every pair in pairs { not share_a_byte(pair.original, span.range) }
    (_, :no_room) => every stretch in stretches {
      not (pairs.any(pair => is_evidence(pair, span, stretch))
        and fits_among(requests, outcomes, at, stretch))
    }
    (_, :dropped) => false
  }
}

fn supports(pair: Match, span: Span, stretch: Range) -> Bool {
  pair.original.overlaps(span.range) and stretch.contains(pair.translation)
}

// `earlier` opens before `later` in the original.
fn can_coexist(earlier: Span, taken: Range, later: Span, wanted: Range) -> Bool {
  may_nest = not (earlier.element.is_link and later.element.is_link)
  if earlier.range.contains(later.range) { return may_nest and taken.contains(wanted) }
  if taken.end <= wanted.start or wanted.end <= taken.start { return true }
  may_nest and (taken.contains(wanted) or wanted.contains(taken))
}

// No span has been placed whose turn is this one or a later one.
spec fn is_turn(requests: [Request], outcomes: [Outcome], turn: Int) -> Bool {
  outcomes.size == requests.size and every at, outcome in outcomes {
    if outcome is :placed(_) { turn_of(requests, at) < turn }
  }
}

fn has_room(requests: [Request], outcomes: [Outcome], at: Size, stretch: Range) -> Bool {
  proved require at < requests.size and is_turn(requests, outcomes, turn_of(requests, at))
  claim result == fits_among(requests, outcomes, at, stretch)

  span = requests[at].span
  for other, outcome in outcomes {
    :placed(taken) = outcome else continue
    does_nest = if other < at {
      can_coexist(requests[other].span, taken, span, stretch)
    } else {
      can_coexist(span, stretch, requests[other].span, taken)
    }

    if not does_nest { return false }
  }

  true
}

fn decide_next(requests: [Request], outcomes: [Outcome], at: Size, pairs: [Match]) -> Outcome {
  proved require at < requests.size and is_turn(requests, outcomes, turn_of(requests, at))
  claim is_right(result, requests, outcomes, at, pairs)

  Request { span, stretches, review_state } = requests[at]
  if review_state is :decided(action) {
    :ok(chosen) = action else return :dropped
    return if has_room(requests, outcomes, at, chosen) { :placed(chosen) } else { :no_room }
  }

  if not pairs.any(pair => pair.original.overlaps(span.range)) { return :no_pair }
  for stretch in stretches {
    is_supported = pairs.any(pair => supports(pair, span, stretch))
    if is_supported and has_room(requests, outcomes, at, stretch) { return :placed(stretch) }
  }

  :no_room
}

spec fn is_right_so_far(
  requests: [Request],
  outcomes: [Outcome],
  turn: Int,
  pairs: [Match],
) -> Bool {
  is_turn(requests, outcomes, turn) and every at, outcome in outcomes {
    if turn_of(requests, at) < turn { is_right(outcome, requests, outcomes, at, pairs) }
  }
}

// Follows the reviewer's decisions. Then it gives each other span the first of its stretches that a
// pair supports and the placed spans allow.
pub fn decide(requests: [Request], pairs: [Match]) -> List<Outcome> {
  claim result.size == requests.size
  claim every at in 0..result.size { is_right(result[at], requests, result, at, pairs) }

  // A span with no pair is never placed, except by the reviewer.
  claim every at in 0..result.size {
    if result[at] is :placed(stretch) {
      requests[at].review_state == :decided(:ok(stretch))
        or pairs.any(pair => is_evidence(pair, requests[at].span, stretch))
    }
  }

  claim every later in 0..result.size {
    every earlier in 0..later {
      if result[earlier] is :placed(first) and result[later] is :placed(second) {
        nest_properly(requests[earlier].span, first, requests[later].span, second)
      }
    }
  }

  // A span has no room until its turn comes.
  var outcomes = List.filled(requests.size, Outcome.no_room)
  for at, request in requests {
    invariant is_right_so_far(requests, outcomes, at, pairs)

    if request.review_state is :decided(_) {
      outcomes[at] = decide_next(requests, outcomes, at, pairs)
    }
  }

  for at, request in requests {
    invariant is_right_so_far(requests, outcomes, requests.size + at, pairs)

    if request.review_state is not :decided(_) {
      outcomes[at] = decide_next(requests, outcomes, at, pairs)
    }
  }

  outcomes
}
