// Checks that the files in samples/ come out as they're shown.
import ./decisions { Decisions }
import ./inputs
import ./reports { Tally, build }

const sample_files: [(Str, Str)] = embed "../samples/"

fn sample(name: Str) -> Text {
  (_, text) =
    sample_files.first_where(((each, _)) => each == name) else panic("there's no such sample")
  text
}

test "the samples come out as shown" {
  language = each("es", "zh", "ar")
  notices = inputs.read_notices(sample("notices-{language}.csv"))
  glossary = inputs.read_glossary(sample("glossary-{language}.csv"))
  expect build(notices, glossary).marked == sample("marked-{language}.csv")
}

test "the sample's decisions settle its review" {
  notices = inputs.read_notices(sample("notices-es.csv"))
  reviewed = Decisions(inputs.read_decisions(sample("decisions-es.csv")))
  reports = build(notices, inputs.read_glossary(sample("glossary-es.csv")), reviewed)
  expect reports.tally == Tally { sure: 8, approved: 3 } and reviewed.count_unused(notices) == 0
  expect reports.marked.contains("conocer <b>el estado de las carreteras</b>.")
  expect reports.marked.contains("<b>Permanezca en el interior</b> y")
}
