# Reviews

## 2027-01-08, at 0103ab5

**Tried** on the built program: about 180 notices written by hand, in Spanish, Chinese, Arabic and Turkish; a million random ones with odd characters and nested marks; 40,000 decisions taken back in, on texts full of quotes and formula signs; single notices with 2,000 spans; `--keep-going` with bad tags, bad CSV and decisions; and outputs that are links, devices or inputs. Nothing panicked, changed a translation, lost a decision, overwrote an input through `--review` or `--out`, or took over about 3 seconds. I found no bug in `--keep-going` itself.

### Bugs, worst first

Each is one notice, run with samples/glossary-es.csv unless it says otherwise. In 1 to 4 the row says `no`, the review is empty, and the run exits with 0.

**1. Two towns' links are swapped if the translation lists the towns in another order.**
- Original: `Lismore: <a href="/lismore">flood warning</a>. Ballina: <a href="/ballina">flood warning</a>.`
- Translation: `Ballina: alerta de inundación. Lismore: alerta de inundación.`
- Right: each link beside its own town, or both sent to review. SPEC.md has names and neighbors find the stretch "even when the word order differs", and README.md calls a match weak if a repeated word could be paired another way.
- Got: `Ballina: <a href="/lismore">alerta de inundación</a>. Lismore: <a href="/ballina">alerta de inundación</a>.` Each town is sent to the other's warning.
- The same happens with a town on each line, in Chinese, and to bold after `In Lismore,`. Without the colons, both go to review.

**2. A span's "do not" is paired with another clause's "no", and the bold leaves out the prohibition.**
- Original: `<b>Do not drink the water</b> until it is boiled.`
- Translation, which is correct: `Evite beber el agua mientras no esté hervida.`
- Right: `<b>Evite beber el agua</b>`, or review. By NOTES.md's rule 5, a "not" never drops out of a span unnoticed.
- Got: `Evite <b>beber el agua mientras no</b> esté hervida.` The bold now reads "drink the water while not".
- Likewise `<b>Do not drive</b> unless you must.` gives `Evite <b>conducir a no</b> ser que sea necesario.`

**3. A span that's a whole clause takes in the next clause, or loses its own end, if the translation has its comma elsewhere.**
- Original: `If it floods, <b>leave Lismore immediately</b>.`
- Translation: `Si se inunda salga de Lismore, inmediatamente.`
- Right: `<b>salga de Lismore, inmediatamente</b>`, or review. "immediately" has no pair, which README.md allows only where whole clauses went to whole clauses, and this one went to part of one and part of another.
- Got: `<b>Si se inunda salga de Lismore</b>, inmediatamente.`
- A link can take in another sentence too. `<a href="/kit">Pack your emergency kit</a>. Stay indoors.` gives `Por favor, <a href="/kit">prepare su kit de emergencia y quédese dentro</a>.`

**4. A symbol drops out of a span, though both texts have it on the same side.**
- Original: `Keep <b>≥ 5 litres</b> here.` Translation: `Guarde ≥ 5 litros aquí.`
- Right: `<b>≥ 5 litros</b>`, by NOTES.md's rule on symbols, as it is without the space.
- Got: `Guarde ≥ <b>5 litros</b> aquí.` So too with `< 5`, `± 5` and `40 °`, and `<a href=x>*123#</a>` gives `*<a href=x>123#</a>`.

**5. Two extra columns with the same name refuse the run.**
- Notices with the header `id,original,translation,note,note`, or a glossary with `original,translation,notes,Notes`.
- Right: an ordinary run, since NOTES.md says that extra columns are ignored.
- Got: exit 2, with `line 1: two columns have the same name`.

**6. Some matches that NOTES.md promises aren't made.** These spans are unplaced, so the reviewer does see them.
- Numbers match "with any grouping", but `Store <b>100,000</b> litres.` doesn't pair with the Indian grouping in `Guarde 1,00,000 litros.`, nor `<b>13 25 00</b>` with `13-25-00`.
- "Case never matters in the glossary", but the Turkish row `river,ırmak` doesn't pair `The <b>river</b> is rising` with `Irmak yükseliyor`. It does with `Bu ırmak yükseliyor`.

### For the owner to decide

These follow the written rules, or are gaps that README.md or NOTES.md names. I saw each, and each could hurt a user.

- **The known bug is still there.** With `zone,区`, `Zone 5 or <b>Zone 10</b>` is sure as `5<b>区或10</b>区`.
- **A sure span can be on the opposite instruction.** `<b>Leave</b> if told, but don't go out at night.` is sure as `Váyase si se lo dicen, pero no <b>salga</b> de noche.`, which is a correct translation. A "not" that only the translation has isn't noticed either: `<b>Drive today</b>.` is sure on `No conduzca hoy.`
- **Any word with a capital in both texts passes for a name.** `<b>Red</b> alert for the power network.` is sure as `<b>Red</b> eléctrica en alerta roja.`, where it means "network".
- **A sure span can take in an outside number.** `<b>100</b>-200 mm` gives `<b>100-200</b> mm`, and `<b>Roads close</b> at 6 pm` gives `<b>道路于六点关闭</b>`.
- **A mark can cut an entity in a translation.** `<b>Boil water</b>.` is sure as `<b>Hierva el agua&nbsp</b>;.`, and `<b>flood</b>` as `<b>inundaci</b>&oacute;n`.
- **A translation that's set aside goes out with its own tags,** even `<script>`. Only its `yes` warns whatever publishes it.
- **A decision on a set-aside row can send another notice to review.** Take `<b>Leave</b> Yass.` twice, translated as `Salga de <SUBURB>.` and as `Salga de Yass.` A `drop` on the first counts as unused, but turns the second from `no` to `yes`, with "the translation has changed since its decision".
- **An `ok` isn't checked,** so `No ⟦conduzca⟧ hoy` settles `<b>Do not drive</b> today` without its "No".
- **A text with ⟦ or ⟧ of its own can't be decided,** and even a `drop` on its row refuses the whole run.
- **A review that's filled in where it lies is overwritten** by the next run with the same `--review`, with no warning, unless it's also given to `--decisions`.
- **The shell's redirections aren't checked.** `--review r.csv > r.csv` loses the translations, and `>> notices.csv` adds them to the input.
- **A second `--glossary` silently replaces the first,** though `--decisions` adds up.

## 2027-01-08, at 688b573

The code hasn't changed since the review above, so its bugs stand, and aren't listed again.

**Tried** on the built program, where that review didn't look: about 200 notices written by hand, with phrases that share a word, road and place names, digits inside other words, entities, and a few in German, Korean, Persian, Thai and Greek; 700 lists built from a known answer; lists of up to 200 towns, in order and shuffled; decisions beside undecided spans; odd CSV (blank lines, CR, NUL, UTF-16, semicolons, joined files); standard input, and closed or full outputs; the program's own review as its input; and 5,000 notices with a glossary of 50,000 rows. Nothing panicked, overwrote an input or took over 6 seconds. I found no bug in reading or writing the files.

### Bugs, worst first

Each is one notice, run with samples/glossary-es.csv unless it says otherwise. In all of them the row says `no` and the review is empty, apart from the cases that say they're reviewed.

**1. Where two phrases share a word, as in "flood warning and storm warning", the first one's span takes the second one's word.**
- Original: `Read the <a href="/flood">flood warning</a> and the storm warning.`
- Translation: `Lea la alerta de inundación y la alerta de tormenta.`
- Right: `<a href="/flood">alerta de inundación</a>`, or review. The translation is word for word, the glossary has every word of both phrases, and SPEC.md finds the stretch "even when the word order differs".
- Got: `Lea la alerta de <a href="/flood">inundación y la alerta</a> de tormenta.` The link reads "flood and the warning".
- Likewise `Avoid <b>Bruxner Road</b> and Wyrallah Road.` gives `Evite la carretera <b>Bruxner y la carretera</b> Wyrallah.` It happens with the Arabic sample's glossary too.
- It's no rare case. In 700 such lists of two to four warnings, the last two, which "and" joins, were never marked rightly. The first of the two was sure and wrong all 200 times, and the second was wrong but reviewed.
- If both phrases are links, only the second is in the review. Once that's dropped, the row says `no`, with the first still wrong.
- A repeated number goes the same way. With the row `days,días`, `Wait <b>3</b> days with 3 litres.` gives `Con <b>3</b> litros espere 3 días.`
- README.md's known bug is only about a word that's repeated with two numbers, so it doesn't warn of this.

**2. A marked number lands on part of another number, or of a word.**
- Original: `Call <a href="tel:000">000</a> or pay $10,000.`, with samples/glossary-zh.csv.
- Translation: `请拨打三个零或支付10，000元。`, which spells out Triple Zero, and has a full-width comma.
- Right: unplaced. By NOTES.md, numbers match "with any grouping", a phone number "matches only as a whole", and a sure span never takes in an outside number (rule 8).
- Got: `请拨打三个零或支付10，<a href="tel:000">000</a>元。` The emergency number's link is on the end of the sum. So too with `$10'000`.
- Likewise `Pack <b>2</b> P2 masks.` gives `Prepare dos mascarillas P<b>2</b>.`, though the original has that 2 outside the span.
- Full-width dots and colons also keep `<b>2.5</b>` from pairing with `２．５`, and `<b>6:30</b>` with `6：30`. These two are reviewed.

**3. The name "Don", and the A of a road's number, drop out of their spans.**
- Original: `Avoid the <a href="/don">Don River</a> today.`, with the row `river,río` added.
- Translation: `Evite el río Don hoy.`
- Right: `<a href="/don">río Don</a>`, as it is for the Tweed River. "Don" has a capital in both texts and isn't a common English word, so by NOTES.md it's a name. Queensland and Tasmania each have a Don River.
- Got: `Evite el <a href="/don">río</a> Don hoy.`
- `<b>A32</b> is closed.` gives `La A<b>32</b> está cerrada.`, and `Go to <b>12a</b> today.` gives `Vaya al <b>12</b>a hoy.` NOTES.md has a span placed on whole words, and `<b>M32</b>` does stay whole.

**4. A leading symbol such as ⚠ or ☎ drops out of its span, even with no space after it.** The last review's bug 4 needs a space, or a `*`.
- Original: `Call <a href=x>☎132 500</a> today.` Translation: `Llame al ☎132 500 hoy.`
- Right: `<a href=x>☎132 500</a>`, by NOTES.md's rule on a symbol that both texts have on the same side.
- Got: `Llame al ☎<a href=x>132 500</a> hoy.` So too with `Now <b>⚠Leave Lismore</b> today.`

### For the owner to decide

These follow the written rules. I saw each, and each could hurt a user.

- **A review that's given as the notices is accepted,** since it has the same three columns. Every row then says `no`, has no marks and keeps its brackets, as in `el estado de las ⟦carreteras⟧.`, and the run exits with 0.
- **A notice that nobody translated can say `no`.** That's so for an empty translation of an original with no spans, and for `<b>Leave Lismore</b> now.` with the translation `Leave Lismore now.`
- **A small word drops out of a sure span, even if it carries the meaning.** `Leave <b>by 6 pm</b> today.` gives `antes de las <b>6 de la tarde</b>`. With `stay,quédese`, `Please <b>stay in</b> tonight.` gives `<b>quédese</b> dentro`.
- **In Chinese, a sure span can be on part of an unrelated word.** With the sample's glossary, `Leave <b>before</b> the flood.` gives `目<b>前</b>请趁洪水未到离开。`, where 目前 is "at present". `Pack <b>3</b> kits by March.` gives `请在<b>3</b>月之前收拾三个包。`, where 3月 is "March".
- **A minus that's written as an entity isn't a sign.** With rows for its two words, `<b>Expect &minus;5 degrees</b>.` is sure on `Se esperan 5 grados.`
- **A span's punctuation can be traded for half a pair of brackets.** `<b>Warning:</b> leave now.` gives `【<b>警报】</b>请离开。`
- **A decision is lost if an editor changes the line endings inside a cell** from CRLF to LF. Its span goes back to review, with no hint of why.
