# Reviews

## 2027-01-08, at 0103ab5

**Tried** on the built program: about 180 notices written by hand, in Spanish, Chinese, Arabic and Turkish; a million random ones with odd characters and nested marks; 40,000 decisions taken back in, on texts full of quotes and formula signs; single notices with 2,000 spans; `--keep-going` with bad tags, bad CSV and decisions; and outputs that are links, devices or inputs. Nothing panicked, changed a translation, lost a decision, overwrote an input through `--review` or `--out`, or took over about 3 seconds. I found no bug in `--keep-going` itself.

### Bugs, worst first

Each is one notice, run with samples/glossary-es.csv unless it says otherwise. In 1 to 4 the row says `no`, the review is empty, and the run exits with 0.

**1. Two towns' links are swapped if the translation lists the towns in another order.**
- Original: `Lismore: <a href="/lismore">flood warning</a>. Ballina: <a href="/ballina">flood warning</a>.`
- Translation: `Ballina: alerta de inundación. Lismore: alerta de inundación.`
- Right: each link beside its own town, or both sent to review. SPEC.md has names and neighbors find the stretch "even when the word order differs", and README.md calls a match weak if a repeated word could be paired another way.
- Got: `Ballina: <a href="/lismore">alerta de inundación</a>. Lismore: <a href="/ballina">alerta de inundación</a>.` Each town is sent to the other's warning.
- The same happens with a town on each line, in Chinese, and to bold after `In Lismore,`. Without the colons, both go to review.

**2. A span's "do not" is paired with another clause's "no", and the bold leaves out the prohibition.**
- Original: `<b>Do not drink the water</b> until it is boiled.`
- Translation, which is correct: `Evite beber el agua mientras no esté hervida.`
- Right: `<b>Evite beber el agua</b>`, or review. By NOTES.md's rule 5, a "not" never drops out of a span unnoticed.
- Got: `Evite <b>beber el agua mientras no</b> esté hervida.` The bold now reads "drink the water while not".
- Likewise `<b>Do not drive</b> unless you must.` gives `Evite <b>conducir a no</b> ser que sea necesario.`

**3. A span that's a whole clause takes in the next clause, or loses its own end, if the translation has its comma elsewhere.**
- Original: `If it floods, <b>leave Lismore immediately</b>.`
- Translation: `Si se inunda salga de Lismore, inmediatamente.`
- Right: `<b>salga de Lismore, inmediatamente</b>`, or review. "immediately" has no pair, which README.md allows only where whole clauses went to whole clauses, and this one went to part of one and part of another.
- Got: `<b>Si se inunda salga de Lismore</b>, inmediatamente.`
- A link can take in another sentence too. `<a href="/kit">Pack your emergency kit</a>. Stay indoors.` gives `Por favor, <a href="/kit">prepare su kit de emergencia y quédese dentro</a>.`

**4. A symbol drops out of a span, though both texts have it on the same side.**
- Original: `Keep <b>≥ 5 litres</b> here.` Translation: `Guarde ≥ 5 litros aquí.`
- Right: `<b>≥ 5 litros</b>`, by NOTES.md's rule on symbols, as it is without the space.
- Got: `Guarde ≥ <b>5 litros</b> aquí.` So too with `< 5`, `± 5` and `40 °`, and `<a href=x>*123#</a>` gives `*<a href=x>123#</a>`.

**5. Two extra columns with the same name refuse the run.**
- Notices with the header `id,original,translation,note,note`, or a glossary with `original,translation,notes,Notes`.
- Right: an ordinary run, since NOTES.md says that extra columns are ignored.
- Got: exit 2, with `line 1: two columns have the same name`.

**6. Some matches that NOTES.md promises aren't made.** These spans are unplaced, so the reviewer does see them.
- Numbers match "with any grouping", but `Store <b>100,000</b> litres.` doesn't pair with the Indian grouping in `Guarde 1,00,000 litros.`, nor `<b>13 25 00</b>` with `13-25-00`.
- "Case never matters in the glossary", but the Turkish row `river,ırmak` doesn't pair `The <b>river</b> is rising` with `Irmak yükseliyor`. It does with `Bu ırmak yükseliyor`.

### For the owner to decide

These follow the written rules, or are gaps that README.md or NOTES.md names. I saw each, and each could hurt a user.

- **The known bug is still there.** With `zone,区`, `Zone 5 or <b>Zone 10</b>` is sure as `5<b>区或10</b>区`.
- **A sure span can be on the opposite instruction.** `<b>Leave</b> if told, but don't go out at night.` is sure as `Váyase si se lo dicen, pero no <b>salga</b> de noche.`, which is a correct translation. A "not" that only the translation has isn't noticed either: `<b>Drive today</b>.` is sure on `No conduzca hoy.`
- **Any word with a capital in both texts passes for a name.** `<b>Red</b> alert for the power network.` is sure as `<b>Red</b> eléctrica en alerta roja.`, where it means "network".
- **A sure span can take in an outside number.** `<b>100</b>-200 mm` gives `<b>100-200</b> mm`, and `<b>Roads close</b> at 6 pm` gives `<b>道路于六点关闭</b>`.
- **A mark can cut an entity in a translation.** `<b>Boil water</b>.` is sure as `<b>Hierva el agua&nbsp</b>;.`, and `<b>flood</b>` as `<b>inundaci</b>&oacute;n`.
- **A translation that's set aside goes out with its own tags,** even `<script>`. Only its `yes` warns whatever publishes it.
- **A decision on a set-aside row can send another notice to review.** Take `<b>Leave</b> Yass.` twice, translated as `Salga de <SUBURB>.` and as `Salga de Yass.` A `drop` on the first counts as unused, but turns the second from `no` to `yes`, with "the translation has changed since its decision".
- **An `ok` isn't checked,** so `No ⟦conduzca⟧ hoy` settles `<b>Do not drive</b> today` without its "No".
- **A text with ⟦ or ⟧ of its own can't be decided,** and even a `drop` on its row refuses the whole run.
- **A review that's filled in where it lies is overwritten** by the next run with the same `--review`, with no warning, unless it's also given to `--decisions`.
- **The shell's redirections aren't checked.** `--review r.csv > r.csv` loses the translations, and `>> notices.csv` adds them to the input.
- **A second `--glossary` silently replaces the first,** though `--decisions` adds up.
