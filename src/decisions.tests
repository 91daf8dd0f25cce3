fn range(start: Size, end: Size) -> Range { Range { start, end } }

const dropped = Decision {
  original: "Go go",
  spot: Spot { mark: "<b>", place: range(0, 2) },
  translation: "Vaya",
  action: :drop,
}

fn review_states(rows: List<Decision>, original: Str, translation: Str) -> List<ReviewState> {
  Decisions(rows).review_states(marks.parse(original), translation)
}

test "a row fits only its own span, whatever other tags the original has" {
  expect review_states([dropped], "<b>Go</b> <b>go</b>", "Vaya") == [:decided(:drop), :undecided]
  other = each("<B>Go</B> go", "<a>Go</a> go", "<b>Go </b>go", "<b>Go</b> go ", "<b>go</b> go")
  expect review_states([dropped], other, "Vaya") == [:undecided]
}

test "a row for another translation is outdated, unless one fits" {
  changed = each("vaya", "Vaya ", "")
  expect review_states([dropped], "<b>Go</b> go", changed) == [:outdated]
  expect review_states(
    [dropped, Decision { ..dropped, translation: changed }],
    "<b>Go</b> go",
    "Vaya",
  ) == [:decided(:drop)]
}

test "the last row that fits wins" {
  approved = Decision { ..dropped, action: :ok(range(0, 4)) }
  expect review_states([dropped, approved], "<b>Go</b> go", "Vaya") == [:decided(approved.action)]
  expect review_states([approved, dropped], "<b>Go</b> go", "Vaya") == [:decided(:drop)]
}

test "a row is unused if it fits no span, and not if it only lost" {
  notices = inputs.read_notices("id,original,translation\nn1,<b>Go</b> go,Vaya")
  outdated = Decision { ..dropped, translation: "Váyase" }
  elsewhere = Decision { ..dropped, spot: Spot { mark: "<b>", place: range(3, 5) } }
  reviewed = Decisions([dropped, outdated, elsewhere, outdated, dropped])
  expect reviewed.count_unused(notices) == 3 and reviewed.count_unused([]) == 5
}
