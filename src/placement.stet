// Decides where each span goes. Other modules only propose stretches, so the rules here hold
// whatever they come up with. All ranges count bytes.
import ./marks { Span }
import ./pairs { Match }
import ./ranges { Range }

// A span of the original, and the stretches of the translation that it could go on, best first.
pub data Request { span: Span, stretches: List<Range> }

pub type Outcome =
  | placed(stretch: Range)
  | no_pair  // None of the span's words has a pair.
  | no_room  // Every stretch was refused.

fn supports(pair: Match, span: Span, stretch: Range) -> Bool {
  pair.original.overlaps(span.range) and stretch.contains(pair.translation)
}

// `earlier` opens before `later` in the original.
fn can_coexist(earlier: Span, taken: Range, later: Span, wanted: Range) -> Bool {
  may_nest = not (earlier.element.is_link and later.element.is_link)
  if earlier.range.contains(later.range) { return may_nest and taken.contains(wanted) }
  if taken.end <= wanted.start or wanted.end <= taken.start { return true }
  may_nest and (taken.contains(wanted) or wanted.contains(taken))
}

// `decided` has the outcomes of the requests that come before this span's.
fn has_room(requests: [Request], decided: [Outcome], span: Span, stretch: Range) -> Bool {
  for index, outcome in decided {
    if outcome is :placed(taken) and not can_coexist(requests[index].span, taken, span, stretch) {
      return false
    }
  }

  true
}

fn decide_next(requests: [Request], decided: [Outcome], pairs: [Match]) -> Outcome {
  Request { span, stretches } = requests[decided.size]
  if not pairs.any(pair => pair.original.overlaps(span.range)) { return :no_pair }
  for stretch in stretches {
    is_supported = pairs.any(pair => supports(pair, span, stretch))
    if is_supported and has_room(requests, decided, span, stretch) { return :placed(stretch) }
  }

  :no_room
}

// Gives each span the first of its stretches that a pair supports and the earlier spans allow.
pub fn decide(requests: [Request], pairs: [Match]) -> List<Outcome> {
  var outcomes = List<Outcome>()
  for _ in requests { outcomes.push(decide_next(requests, outcomes, pairs)) }
  outcomes
}
