// Decides where each span goes. Other modules only propose stretches, so the rules here hold
// whatever they come up with. All ranges count bytes.
import ./marks { Span }
import ./pairs { Match }
import ./ranges { Range }

// A span of the original, and the stretches of the translation that it could go on, best first.
pub data Request { span: Span, stretches: List<Range> }

pub type Outcome =
  | placed(stretch: Range)
  | no_pair  // None of the span's words has a pair.
  | no_room  // Every stretch was refused.

// The rules are spelled out in bytes here, so that they share no helper with the code.
spec fn is_inside(inner: Range, outer: Range) -> Bool {
  outer.start <= inner.start and inner.end <= outer.end
}

spec fn share_a_byte(a: Range, b: Range) -> Bool {
  a.start < b.end and b.start < a.end and a.start < a.end and b.start < b.end
}

pub spec fn is_evidence(pair: Match, span: Span, stretch: Range) -> Bool {
  share_a_byte(pair.original, span.range) and is_inside(pair.translation, stretch)
}

// `earlier` opens before `later` in the original, and they were placed at `first` and `second`.
pub spec fn nest_properly(earlier: Span, first: Range, later: Span, second: Range) -> Bool {
  are_apart = first.end <= second.start or second.end <= first.start
  are_links = earlier.element.is_link and later.element.is_link
  if is_inside(later.range, earlier.range) { return is_inside(second, first) and not are_links }
  are_apart or (not are_links and (is_inside(second, first) or is_inside(first, second)))
}

spec fn fits_among(requests: [Request], decided: [Outcome], span: Span, stretch: Range) -> Bool {
  every at in 0..decided.size {
    if decided[at] is :placed(taken) { nest_properly(requests[at].span, taken, span, stretch) }
  }
}

// An outcome is right for the request that follows the `decided` ones. Nothing is placed without
// evidence or so that it breaks the nesting, and nothing is given up without cause.
spec fn is_right(
  outcome: Outcome,
  requests: [Request],
  decided: [Outcome],
  pairs: [Match],
) -> Bool {
  Request { span, stretches } = requests[decided.size]
  match outcome {
    :placed(stretch) => pairs.any(pair => is_evidence(pair, span, stretch))
      and fits_among(requests, decided, span, stretch)
    :no_pair => every pair in pairs { not share_a_byte(pair.original, span.range) }
    :no_room => every stretch in stretches {
      not (pairs.any(pair => is_evidence(pair, span, stretch))
        and fits_among(requests, decided, span, stretch))
    }
  }
}

fn supports(pair: Match, span: Span, stretch: Range) -> Bool {
  pair.original.overlaps(span.range) and stretch.contains(pair.translation)
}

// `earlier` opens before `later` in the original.
fn can_coexist(earlier: Span, taken: Range, later: Span, wanted: Range) -> Bool {
  may_nest = not (earlier.element.is_link and later.element.is_link)
  if earlier.range.contains(later.range) { return may_nest and taken.contains(wanted) }
  if taken.end <= wanted.start or wanted.end <= taken.start { return true }
  may_nest and (taken.contains(wanted) or wanted.contains(taken))
}

// `decided` has the outcomes of the requests that come before this span's.
fn has_room(requests: [Request], decided: [Outcome], span: Span, stretch: Range) -> Bool {
  require decided.size <= requests.size
  claim result == fits_among(requests, decided, span, stretch)

  for index, outcome in decided {
    if outcome is :placed(taken) and not can_coexist(requests[index].span, taken, span, stretch) {
      return false
    }
  }

  true
}

fn decide_next(requests: [Request], decided: [Outcome], pairs: [Match]) -> Outcome {
  require decided.size < requests.size
  claim is_right(result, requests, decided, pairs)

  Request { span, stretches } = requests[decided.size]
  if not pairs.any(pair => pair.original.overlaps(span.range)) { return :no_pair }
  for stretch in stretches {
    is_supported = pairs.any(pair => supports(pair, span, stretch))
    if is_supported and has_room(requests, decided, span, stretch) { return :placed(stretch) }
  }

  :no_room
}

// Gives each span the first of its stretches that a pair supports and the earlier spans allow.
pub fn decide(requests: [Request], pairs: [Match]) -> List<Outcome> {
  claim result.size == requests.size
  claim every at in 0..result.size { is_right(result[at], requests, result[..at], pairs) }

  // A span with no pair is never placed.
  claim every at in 0..result.size {
    if result[at] is :placed(stretch) {
      pairs.any(pair => is_evidence(pair, requests[at].span, stretch))
    }
  }

  claim every later in 0..result.size {
    every earlier in 0..later {
      if result[earlier] is :placed(first) and result[later] is :placed(second) {
        nest_properly(requests[earlier].span, first, requests[later].span, second)
      }
    }
  }

  var outcomes = List<Outcome>()
  for done in 0..requests.size {
    invariant outcomes.size == done

    outcomes.push(decide_next(requests, outcomes, pairs))
  }

  outcomes
}
