// These tests run the real main on a simulated machine.
import csv
import server/scenarios { CommandResult, read_file, run_command, write_file }

const notices = "id,original,translation\nn1,Boil <b>water</b>.,Hierva el agua.\n"
const glossary = "original,translation\nwater,agua\n"
const marked = "id,needs_review,translation\nn1,no,Hierva el <b>agua</b>.\n"
const empty_review = "\u{feff}id,span,mark,status,original,translation,reason,decision\n"

fn with_tool(scene: fn()) {
  scenarios.run(main, autostart: false, files: [("in", notices), ("words", glossary)], scene)
}

fn refusal(message: Str) -> CommandResult {
  CommandResult { exit_code: 2, stderr: "carry: {message}\n" }
}

test "sure spans exit with 0, and leave no old review behind" with scenarios {
  with_tool(() => {
    summary = "carry: 1 sure, 0 weak, 0 unplaced\n"
    write_file("review", "an earlier run's")
    expect run_command("in -g words -r review") == CommandResult { stdout: marked, stderr: summary }
    expect read_file("review") == empty_review
    expect run_command("in -g words -r review -o out") == CommandResult { stderr: summary }
    expect read_file("out") == marked
  })
}

test "a span that needs review exits with 1" with scenarios {
  with_tool(() => {
    write_file("words", "original,translation\n")
    expect run_command("in -g words -r review") == CommandResult {
      exit_code: 1,
      stdout: "id,needs_review,translation\nn1,yes,Hierva el agua.\n",
      stderr: "carry: 0 sure, 0 weak, 1 unplaced\n",
    }

    row = `"n1","1","<b>","unplaced","Boil ⟦water⟧.","Hierva el agua.","none of its words has a pair",""`
    expect read_file("review") == "{empty_review}{row}\n"
  })
}

test "bad input exits with 2, and writes nothing" with scenarios {
  with_tool(() => {
    expect run_command("x -g words -r review") == refusal("x: no such file or folder")
    write_file("in", "{notices}n2,<b>Go,Vaya\n")
    expect run_command("in -g words -r review -o out")
      == refusal("in: line 3: in the original, <b> is never closed")
    expect run_command("in -g words").exit_code == 2
    expect read_file("review") is none and read_file("out") is none
  })
}

test "an output never overwrites an input or the other output" with scenarios {
  with_tool(() => {
    input = each("in", "words")
    expect run_command("in -g words -r ./{input}")
      == refusal("writing ./{input} would overwrite {input}")
    expect run_command("in -g words -r r -o {input}")
      == refusal("writing {input} would overwrite {input}")
    expect run_command("in -g words -r r -o ./r") == refusal("writing ./r would overwrite r")
    expect read_file("in") == notices and read_file("words") == glossary and read_file("r") is none
  })
}

test "if the review can't be saved, no translation is written" with scenarios {
  with_tool(() => {
    expect run_command("in -g words -r missing/review")
      == CommandResult { exit_code: 3, stderr: "carry: missing/review: no such file or folder\n" }
  })
}

// A bold span is sure, weak or unplaced by what the translation has of it.
table Row  | original: Str       | translation: Str     | marked: Str          | status: Str? {
  sure     | "Boil <b>water</b>" | "agua"               | "<b>agua</b>"        | none
  weak     | "<b>No water</b>"   | "Sin agua"           | "<b>Sin agua</b>"    | "weak"
  unplaced | "<b>Go</b>"         | "Vaya"               | "Vaya"               | "unplaced"
  unmarked | "Go"                | " \"Vaya\",\r\n=ya " | " \"Vaya\",\r\n=ya " | none
  blank    | ""                  | ""                   | ""                   | none
}

// Reading the rows isn't proved, so this follows them from one file to the others.
test "every row comes out in order, whatever its id" (rows: List<(Text, Row)>) with scenarios {
  var input = csv.Writer.for_programs(',')
  var expected: List<List<Text>> = [["id", "needs_review", "translation"]]
  var doubtful = List<(Text, Text)>()
  input.write_row(["id", "original", "translation"])
  for (id, row) in rows {
    input.write_row([id, row.original, row.translation])
    expected.push([id, if row.status is none { "no" } else { "yes" }, row.marked])
    if row.status is some(status) { doubtful.push((id, status)) }
  }

  text = input.take_text()
  with_tool(() => {
    write_file("in", text)
    result = run_command("in -g words -r review")
    expect result.exit_code == if doubtful.is_empty() { 0 } else { 1 }
    expect csv.rows(result.stdout, ',') == expected
    review = csv.rows(read_file("review") else panic("the review is always written"), ',')
    expect review[1..].map(cells => (csv.unescape_formula(cells[0]), cells[3])) == doubtful
  })
}

const columns = "mark,original,translation,decision\n"

test "a review that's filled in settles its spans, and a drop is kept in the next" with scenarios {
  with_tool(() => {
    write_file("in", "id,original,translation\nn1,- <b>Stay</b> <a>here</a>,- Quédese aquí\n")
    expect run_command("in -g words -r first").exit_code == 1
    var rows = csv.rows(read_file("first") else panic("the review is always written"), ',')
    (rows[1][5], rows[1][7]) = (rows[1][5].replace("Quédese", "⟦Quédese⟧"), "ok")
    rows[2][7] = "drop"
    write_file("filled", rows.map(row => row.join(",")).join("\r\n"))
    expect run_command("in -g words -r second -d filled") == CommandResult {
      stdout: "id,needs_review,translation\nn1,no,- <b>Quédese</b> aquí\n",
      stderr: "carry: 0 sure, 0 weak, 0 unplaced, 2 decided, 0 unused\n",
    }

    expect run_command("in -g words -r third -d second").stderr
      == "carry: 0 sure, 0 weak, 1 unplaced, 1 decided, 0 unused\n"
    expect run_command("in -g words -r fourth -d first").stderr
      == "carry: 0 sure, 0 weak, 2 unplaced, 0 decided, 0 unused\n"
  })
}

test "a bad decision is reported with its file and line, and nothing is written" with scenarios {
  with_tool(() => {
    write_file("good", columns)
    write_file("bad", "{columns}<b>,⟦Go⟧,Vaya,drop\n<b>,⟦Go⟧,⟦Vaya⟧,maybe\n")
    expect run_command("in -g words -r review -o out -d good --decisions bad")
      == refusal("bad: line 3: a decision has to be ok, drop or empty")
    expect run_command("in -g words -r review -d x") == refusal("x: no such file or folder")
    expect run_command("in -g words -r review -d words")
      == refusal("words: line 1: there's no column called mark")
    expect read_file("review") is none and read_file("out") is none
  })
}

test "an output never overwrites any of the decisions" with scenarios {
  with_tool(() => {
    for name in ["first", "second"] { write_file(name, columns) }
    input = each("first", "second")
    expect run_command("in -g words -d first -d second {each("-r", "-r r -o")} ./{input}")
      == refusal("writing ./{input} would overwrite {input}")
    expect read_file(input) == columns and read_file("r") is none
  })
}

const spanish = """
  call,llame
  now,ahora
  leave,salga
  road*,carretera*
  never,nunca
  drive,conducir
  do not,no
  """

// Runs the notices with these options, and with a file for each of `decided`. No rows, in or out,
// have a header.
fn expect_batch(
  rows: Str,
  entries: Str = spanish,
  options: Str = "",
  decided: [Str] = [],
  exit_code: u8,
  output: Str,
  messages: [Str],
) {
  with_tool(() => {
    write_file("in", "id,original,translation\n{rows}")
    write_file("words", "original,translation\n{entries}")
    var command = "in -g words -r review {options}"
    for at, filled in decided {
      write_file("decided{at}", "{columns}{filled}")
      command.add(" {each("-d", "--decisions")} decided{at}")
    }

    expect run_command(command) == CommandResult {
      exit_code,
      stdout: if exit_code == 2 { "" } else { "id,needs_review,translation\n{output}\n" },
      stderr: messages.map(message => "carry: {message}\n").join(""),
    }
  })
}

test "marks follow their words, with their own tags and punctuation" with scenarios {
  expect_batch(
    """
      n1,"<STRONG>Call <a href=""tel:000"" lang=""en"">000</a></STRONG> in an emergency.",En una emergencia llame al 000.
      n2,<b>Leave!</b> Now.,¡Salga! Ahora.
      n3,<b>Leave</b>! Now.,¡Salga! Ahora.
      n4,"If you live in <b>Lismore</b>, pack your <a href=""/kit"">emergency kit</a>.",如果您住在利斯莫尔，请收拾好应急包。
      """,
    entries: """
      call,llame
      emergency,emergencia
      leave,salga
      now,ahora
      Lismore,利斯莫尔
      emergency kit,应急包
      pack,收拾好
      """,
    exit_code: 0,
    output: """
      n1,no,"En una emergencia <STRONG>llame al <a href=""tel:000"" lang=""en"">000</a></strong>."
      n2,no,<b>¡Salga!</b> Ahora.
      n3,no,¡<b>Salga</b>! Ahora.
      n4,no,"如果您住在<b>利斯莫尔</b>，请收拾好<a href=""/kit"">应急包</a>。"
      """,
    messages: ["6 sure, 0 weak, 0 unplaced"],
  )
}

test "a star, a number or an address pairs only with what it stands for" with scenarios {
  expect_batch(
    """
      n1,Avoid <b>floods</b> today.,Evite las inundaciones hoy.
      n2,"Call <a href=""tel:132500"">132 500</a> today.",اتصل بالرقم ١٣٢٥٠٠ اليوم.
      n3,"See <a href=""/ses"">https://www.ses.nsw.gov.au</a> today.",Vea ses.nsw.gov.au hoy.
      n4,"See <a href=""/fs"">floodsafe.com.au</a> today.",Vea las inundaciones hoy.
      n5,You <b>cannot</b> go today.,Puede irse hoy.
      """,
    entries: "flood*,inundaci*\ncan*,pued*\ntoday,hoy\nsee,vea\navoid,evite",
    exit_code: 1,
    output: """
      n1,no,Evite las <b>inundaciones</b> hoy.
      n2,no,"اتصل بالرقم <a href=""tel:132500"">١٣٢٥٠٠</a> اليوم."
      n3,no,"Vea <a href=""/ses"">ses.nsw.gov.au</a> hoy."
      n4,yes,Vea las inundaciones hoy.
      n5,yes,Puede irse hoy.
      """,
    messages: ["3 sure, 0 weak, 2 unplaced"],
  )
}

test "a copy that only position picks is marked, and goes to review" with scenarios {
  expect_batch(
    """
      n1,"Lismore
      <a href=""/lismore"">flood warning</a>
      Ballina
      <a href=""/ballina"">flood warning</a>","Ballina
      alerta de inundación
      Lismore
      alerta de inundación"
      n2,Boil <b>water</b>,agua o agua
      """,
    entries: "flood,inundación\nwarning,alerta\nwater,agua",
    exit_code: 1,
    output: """
      n1,yes,"Ballina
      <a href=""/lismore"">alerta de inundación</a>
      Lismore
      <a href=""/ballina"">alerta de inundación</a>"
      n2,yes,<b>agua</b> o agua
      """,
    messages: ["0 sure, 3 weak, 0 unplaced"],
  )
}

test "a span that can't nest or has no pair goes to review" with scenarios {
  expect_batch(
    """
      n1,"<b>1, 2</b>, <b>3, 4</b>","1, 3, 2, 4"
      n2,"<a href=""/x"">1 or 2</a> or <a href=""/y"">3</a>",1 o 3 o 2
      n3,Call <b>now</b> 000,Llame ya 000
      """,
    entries: "call,llame",
    exit_code: 1,
    output: """
      n1,yes,"<b>1, <b>3</b>, 2</b>, 4"
      n2,yes,"<a href=""/x"">1 o 3 o 2</a>"
      n3,yes,Llame ya 000
      """,
    messages: ["0 sure, 3 weak, 2 unplaced"],
  )
}

test "a spreadsheet's notices are read, and a translation isn't escaped" with scenarios {
  with_tool(() => {
    row = `" = agua, ""ya"" &amp; < 5 ",x,n1,= <b>water</b>`
    write_file("in", "\u{feff}Translation,notes, ID,original\r\n{row}\r\n")
    expect run_command("in -g words -r review") == CommandResult {
      stdout: "id,needs_review,translation\n" + `n1,no," = <b>agua</b>, ""ya"" &amp; < 5 "` + "\n",
      stderr: "carry: 1 sure, 0 weak, 0 unplaced\n",
    }
  })
}

test "a reissued notice needs no second review" with scenarios {
  expect_batch(
    """
      n1,"For more, <a href=""x"">click here</a>.","Para más información, haga clic aquí."
      n2,Do not call for <b>road updates</b>.,No llame para conocer el estado de las carreteras.
      n3,"For more, <a href=""x"">click here</a>.","Para más información, haga clic aquí."
      """,
    decided: [
      """
        "<a href=""x"">","For more, ⟦click here⟧.","Para más información, ⟦haga clic aquí⟧.",ok
        <b>,Do not call for ⟦road updates⟧.,No llame para conocer ⟦el estado de las carreteras⟧., OK
        """,
    ],
    exit_code: 0,
    output: """
      n1,no,"Para más información, <a href=""x"">haga clic aquí</a>."
      n2,no,No llame para conocer <b>el estado de las carreteras</b>.
      n3,no,"Para más información, <a href=""x"">haga clic aquí</a>."
      """,
    messages: ["0 sure, 0 weak, 0 unplaced, 3 decided, 0 unused"],
  )
}

test "a drop settles its span, and moving the brackets alone doesn't" with scenarios {
  expect_batch(
    """
      n1,"<b>Leave now</b>, <b>please</b>.",Salga ahora.
      n2,Do not call for <b>road updates</b>.,No llame para conocer el estado de las carreteras.
      """,
    decided: [
      """
        <b>,"Leave now, ⟦please⟧.",Salga ahora.,drop
        <b>,Do not call for ⟦road updates⟧.,No llame para conocer ⟦el estado de las carreteras⟧.,
        """,
    ],
    exit_code: 1,
    output: """
      n1,no,<b>Salga ahora</b>.
      n2,yes,No llame para conocer el estado de las <b>carreteras</b>.
      """,
    messages: ["1 sure, 1 weak, 0 unplaced, 1 decided, 0 unused"],
  )
}

test "a decision isn't used once the translation, the tag or the original changes" with scenarios {
  expect_batch(
    """
      n1,<b>Leave now</b>.,"Salga ahora, por favor."
      n2,"For more, <a href=""y"">click here</a>.","Para más información, haga clic aquí."
      n3,<b>Call now</b>!,Llame ahora.
      """,
    decided: [
      """
        <b>,⟦Leave now⟧.,⟦Salga⟧ ahora.,ok
        "<a href=""x"">","For more, ⟦click here⟧.","Para más información, ⟦haga clic aquí⟧.",ok
        <b>,⟦Call now⟧.,⟦Llame⟧ ahora.,ok
        """,
    ],
    exit_code: 1,
    output: """
      n1,yes,"<b>Salga ahora</b>, por favor."
      n2,yes,"Para más información, haga clic aquí."
      n3,no,<b>Llame ahora</b>.
      """,
    messages: ["1 sure, 1 weak, 1 unplaced, 0 decided, 3 unused"],
  )
}

test "a later file's decision wins" with scenarios {
  first = """
    <b>,You must ⟦never drive⟧ in a storm.,Usted no debe conducir nunca en una tormenta.,drop
    <b>,'- ⟦Stay put⟧ today,'- ⟦Quédese aquí⟧ hoy,ok
    <b>,Do not call for ⟦road updates⟧.,No llame para conocer ⟦el estado de las carreteras⟧.,ok
    """
  second = """
    <b>,You must ⟦never drive⟧ in a storm.,Usted ⟦no debe conducir nunca⟧ en una tormenta.,ok
    <b>,⟦Take⟧ it.,⟦Lléve⟧lo.,ok
    <b>,Do not call for ⟦road updates⟧.,No llame para conocer ⟦el estado de las carreteras⟧.,Drop
    """
  expect_batch(
    """
      n1,You must <b>never drive</b> in a storm.,Usted no debe conducir nunca en una tormenta.
      n2,- <b>Stay put</b> today,- Quédese aquí hoy
      n3,<b>Take</b> it.,Llévelo.
      n4,Do not call for <b>road updates</b>.,No llame para conocer el estado de las carreteras.
      """,
    decided: [first, second],
    exit_code: 0,
    output: """
      n1,no,Usted <b>no debe conducir nunca</b> en una tormenta.
      n2,no,- <b>Quédese aquí</b> hoy
      n3,no,<b>Lléve</b>lo.
      n4,no,No llame para conocer el estado de las carreteras.
      """,
    messages: ["0 sure, 0 weak, 0 unplaced, 4 decided, 0 unused"],
  )
}

test "decided spans still nest" with scenarios {
  expect_batch(
    """
      n1,"<b>Stay put</b> and <a href=""x"">read this</a>.",Quédese aquí y lea esto.
      n2,"<a href=""t"">Call</a> or <a href=""x"">click here</a>.",Llame o haga clic aquí.
      n3,"<b>Leave <a href=""m"">this area</a> now.</b>",Salga de esta zona ahora.
      """,
    decided: [
      """
        <b>,⟦Stay put⟧ and read this.,⟦Quédese aquí y⟧ lea esto.,ok
        "<a href=""x"">",Stay put and ⟦read this⟧.,Quédese aquí ⟦y lea esto⟧.,ok
        "<a href=""x"">",Call or ⟦click here⟧.,⟦Llame o haga clic aquí⟧.,ok
        "<a href=""m"">",Leave ⟦this area⟧ now.,Salga de ⟦esta zona⟧ ahora.,ok
        """,
    ],
    exit_code: 1,
    output: """
      n1,yes,<b>Quédese aquí y</b> lea esto.
      n2,yes,"<a href=""x"">Llame o haga clic aquí</a>."
      n3,no,"<b>Salga de <a href=""m"">esta zona</a> ahora.</b>"
      """,
    messages: ["1 sure, 0 weak, 2 unplaced, 3 decided, 0 unused"],
  )
}

const stray_tag = "in the original, <p> isn't <b>, <strong> or <a>"
const left_behind = "the translation has a < that starts a tag"

test "a stray tag refuses the run, unless it's told to keep going" with scenarios {
  rows = """
    n1,<b>Leave now</b>.,Salga ahora.
    n2,<p>Stay safe.</p>,Cuídese.
    n3,"Call <a href=""t"">132 500</a>.",Llame al 132 500.
    """
  option = each("--keep-going", "-k", "")
  if option.is_empty() {
    return expect_batch(rows, exit_code: 2, output: "", messages: ["in: line 3: {stray_tag}"])
  }

  expect_batch(
    rows,
    options: option,
    exit_code: 1,
    output: """
      n1,no,<b>Salga ahora</b>.
      n2,yes,Cuídese.
      n3,no,"Llame al <a href=""t"">132 500</a>."
      """,
    messages: ["in: line 3: {stray_tag}", "2 sure, 0 weak, 0 unplaced, 1 set aside"],
  )
}

test "a translation that's set aside keeps its own tag" with scenarios {
  expect_batch(
    "n1,<b>Leave now</b>.,Salga ahora.\nn2,Roads are closed in Yass.,Carreteras cerradas en <SUBURB>.",
    options: "-k",
    exit_code: 1,
    output: "n1,no,<b>Salga ahora</b>.\nn2,yes,Carreteras cerradas en <SUBURB>.",
    messages: ["in: line 3: {left_behind}", "1 sure, 0 weak, 0 unplaced, 1 set aside"],
  )
}

test "a run that sets nothing aside says so, and can exit with 0" with scenarios {
  expect_batch(
    """
      n1,<b>Leave now</b>.,Salga ahora.
      n2,Stay < 5 km from home.,Quédese a < 5 km de casa.
      n3,"Call <a href=""t"">132 500</a>.",Llame al 132 500.
      """,
    options: "-k",
    exit_code: 0,
    output: """
      n1,no,<b>Salga ahora</b>.
      n2,no,Quédese a < 5 km de casa.
      n3,no,"Llame al <a href=""t"">132 500</a>."
      """,
    messages: ["2 sure, 0 weak, 0 unplaced, 0 set aside"],
  )
}

test "each notice that's set aside gets a line, in order, before the summary" with scenarios {
  expect_batch(
    """
      n1,Roads are closed.<br>Stay home.,"Carreteras cerradas.
      Quédese en casa, ""por favor""."
      n2,Do not call for <b>road updates</b>.,No llame para conocer el estado de las carreteras.
      n3,"Stay safe. <p class=""x",Cuídese.
      n4,<b>Leave now</b>.,Salga ahora.
      n5,<h1>Flood warning</h1>,Alerta de inundación
      """,
    options: "--keep-going",
    exit_code: 1,
    output: """
      n1,yes,"Carreteras cerradas.
      Quédese en casa, ""por favor""."
      n2,yes,No llame para conocer el estado de las <b>carreteras</b>.
      n3,yes,Cuídese.
      n4,no,<b>Salga ahora</b>.
      n5,yes,Alerta de inundación
      """,
    messages: [
      "in: line 2: in the original, <br> isn't <b>, <strong> or <a>",
      "in: line 5: in the original, a tag is missing its > or a quotation mark",
      "in: line 7: in the original, <h1> isn't <b>, <strong> or <a>",
      "1 sure, 1 weak, 0 unplaced, 3 set aside",
    ],
  )
}

test "a tag with a line break in it still gets just one line" with scenarios {
  expect_batch(
    "n1,\"<p\nclass=x><b>Go</b>\",Vaya",
    options: "-k",
    exit_code: 1,
    output: "n1,yes,Vaya",
    messages: [
      `in: line 2: in the original, <p\x0aclass=x> isn't <b>, <strong> or <a>`,
      "0 sure, 0 weak, 1 unplaced, 1 set aside",
    ],
  )
}

test "the other notices are decided as usual, and those counts come first" with scenarios {
  expect_batch(
    """
      n1,<p>Stay safe.</p>,Cuídese.
      n2,Do not call for <b>road updates</b>.,No llame para conocer el estado de las carreteras.
      """,
    options: "-k",
    decided: [
      "<b>,Do not call for ⟦road updates⟧.,No llame para conocer ⟦el estado de las carreteras⟧.,ok",
    ],
    exit_code: 1,
    output: "n1,yes,Cuídese.\nn2,no,No llame para conocer <b>el estado de las carreteras</b>.",
    messages: [
      "in: line 2: {stray_tag}",
      "0 sure, 0 weak, 0 unplaced, 1 decided, 0 unused, 1 set aside",
    ],
  )
}

test "anything else still refuses a run that keeps going, and nothing is written" with scenarios {
  with_tool(() => {
    batch = "{notices}n2,<p>Stay safe.</p>,Cuídese.\n"
    write_file("in", batch)
    write_file("broken", "{batch}n3,\"Stay safe.,Cuídese.\n")
    write_file("half", "{glossary}fire,\n")
    write_file("bad", "{columns}<b>,⟦Go⟧,⟦Vaya⟧,maybe\n")
    (arguments, message) = each(
      ("broken -g words -o out", "broken: line 4: {csv.ErrorKind.unclosed_quote.message()}"),
      ("words -g words -o out", "words: line 1: there's no column called id"),
      ("in -g half -o out", "half: line 3: an entry needs a word in each language"),
      ("in -g words -o out -d bad", "bad: line 2: a decision has to be ok, drop or empty"),
      ("in -g words -o in", "writing in would overwrite in"),
    )
    expect run_command("{arguments} -r review -k") == refusal(message)
    expect read_file("review") is none and read_file("out") is none and read_file("in") == batch
  })
}

const unsure_notices = """
  id,original,translation
  n1,"For more, <a href=""x"">click here</a>.","Para más información, haga clic aquí."
  n2,Do not call for <b>road updates</b>.,No llame por el estado de la carretera.
  """

const link_ok = `n1,1,"<a href=""x"">",unplaced,"For more, ⟦click here⟧.","Para más información, ⟦haga clic aquí⟧.",,ok`

// `road` is the last word of the translation.
fn road_row(road: Str, decision: Str) -> Text {
  "n2,1,<b>,weak,Do not call for ⟦road updates⟧.,No llame por el estado de la {road}.,,{decision}"
}

fn review_of(rows: [Str]) -> Text { "{empty_review}{rows.join("\n")}\n" }

fn loss(line: Int) -> CommandResult {
  refusal("review: line {line}: a decision would be lost, since no --decisions file has it")
}

test "a rerun doesn't replace a review until it's given each decision in it" with scenarios {
  with_tool(() => {
    write_file("in", unsure_notices)
    write_file("words", "original,translation\n{spanish}")
    filled = review_of([road_row("carretera", "drop"), link_ok])
    write_file("review", filled)
    write_file("half", review_of([road_row("⟦carretera⟧", "drop")]))
    write_file("all", review_of([link_ok, road_row("⟦carretera⟧", "drop")]))
    expect run_command("in -g words -r review -o out") == loss(line: 2)
    expect run_command("in -g words -r review -d half") == loss(line: 3)
    expect read_file("review") == filled and read_file("out") is none
    expect run_command("in -g words -r review -d all") == CommandResult {
      stdout: """
        id,needs_review,translation
        n1,no,"Para más información, <a href=""x"">haga clic aquí</a>."
        n2,no,No llame por el estado de la carretera.

        """,
      stderr: "carry: 0 sure, 0 weak, 0 unplaced, 2 decided, 0 unused\n",
    }
  })
}

// What a reviewer may leave in a row. Rows with the same `meaning` have the same decision.
table Reply  | road: Str     | decision: Str | meaning: Str? | is_valid: Bool {
  blank      | "⟦carretera⟧" | ""            | none          | true
  spaces     | "carretera"   | " "           | none          | true
  ok         | "⟦carretera⟧" | "ok"          | "ok"          | true
  loud_ok    | "⟦carretera⟧" | " OK"         | "ok"          | true
  moved      | "⟦carre⟧tera" | "ok"          | "moved"       | true
  reworded   | "⟦ruta⟧"      | "ok"          | "reworded"    | true
  drop       | "⟦carretera⟧" | "drop"        | "drop"        | true
  bare_drop  | "carretera"   | "Drop"        | "drop"        | true
  unfinished | "carretera"   | "ok"          | "unfinished"  | false
  remark     | "⟦carretera⟧" | "ask Ana"     | "remark"      | false
}

fn replied(replies: [Reply]) -> Text {
  empty_review + replies.map(reply => road_row(reply.road, reply.decision) + "\n").join("")
}

test "a review is replaced just if every decision in it was given to the run" (
  in_review: List<Reply>,
  first: List<Reply>,
  second: List<Reply>,
  is_reissued: Bool,
) with scenarios {
  given = [first, second].map(replies => replies.filter(reply => reply.is_valid))
  kept = given.join([]).map(reply => reply.meaning)
  with_tool(() => {
    write_file("in", if is_reissued { unsure_notices } else { notices })
    write_file("review", replied(in_review))
    for at, replies in given { write_file("given{at}", replied(replies)) }
    command = "in -g words -r review -o out -d given0 -d given1"
    result = run_command(command)
    if in_review.find_where(reply => reply.meaning is not none and not kept.has(reply.meaning))
        is some(at) {
      expect result == loss(line: at + 2)
      expect read_file("review") == replied(in_review) and read_file("out") is none
    } else {
      // The new review may have a drop of its own, which mustn't hold up the next run.
      expect result.exit_code < 2 and read_file("out") is not none
      expect run_command(command) == result
    }
  })
}

test "a damaged row doesn't cost the decisions that can still be read" with scenarios {
  with_tool(() => {
    (rows, line) = each(
      ("n0,1\nn1,1,<b>,weak,Boil ⟦water⟧.,Hierva ⟦el agua⟧.,,ok", 3),
      ("n0,1\n{link_ok}", 3),
      ("{link_ok},extra", 2),
      ("{link_ok}\nn2,\"Go", 2),
    )
    write_file("review", review_of([rows]))
    expect run_command("in -g words -r review") == loss(line)
    expect read_file("review") == review_of([rows])
  })
}

test "a file that doesn't read as a review is replaced" with scenarios {
  with_tool(() => {
    contents: List<u8> = each(
      [],
      concat(["id,decision\nn1,ok\n"]),
      concat([review_of([link_ok]).replace(",", ";")]),
      concat([review_of(["n1,\"Go,ok"])]),
      concat([review_of([link_ok]), [0xff]]),
    )
    write_file("review", contents)
    expect run_command("in -g words -r review")
      == CommandResult { stdout: marked, stderr: "carry: 1 sure, 0 weak, 0 unplaced\n" }
    expect read_file("review") == empty_review
  })
}
