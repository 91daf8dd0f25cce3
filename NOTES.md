# Notes

## Rules that must always hold
1. Removing the added marks gives back the translation exactly, whatever the reviewer decided.
2. Every span of an original is either placed or listed as unplaced, even if its notice is set aside.
3. Placed spans nest properly, whatever the reviewer decided: none cross, no link is inside a link, and a span that was inside another stays inside it.
4. A span with no supporting word pair is never placed, unless the reviewer placed it.
5. A weak match always reaches the reviewer. In particular, a "not", a number, a number's sign, or a time's "am" or "pm" in any spelling never drops out of a span unnoticed. One with no pair always goes to review, even in a whole clause.
6. A sure span never takes in a number that the original has outside that span, beyond a space, if it's in digits or the glossary pairs it.
7. A sure span never goes to another town's or another phrase's copy of its words, where paired words tell them apart.
8. A decision is used only on the very texts that the reviewer saw. The one that wins is followed exactly, or the review says why not.
9. Every notice has its row, in order. One that's set aside never says `no`, and changes nothing for any other notice, in either output.
10. A run never overwrites the files that it was given to read.
11. A run never loses a decision that's in the review it replaces. A damaged review still protects the decisions that can be read: rows of any length count, up to the first place where the file isn't CSV.

Rules 5 to 7, and the rules below on pairs, stretches and weak matches, cover only undecided spans. README.md's limits give the cases that they miss, such as a sign that's written as an entity.

## Other rules
- A tag is a `<` followed by an ASCII letter, `/`, `!` or `?`, as in a browser. A translation with one is refused. So is an original with an unknown, unclosed or crossed tag, or a link in a link, and a tag with a stray quotation mark, or with a `>` in a quoted value, which has to be written `&gt;`.
- One bad row refuses the whole run, with its line number. A row with too many or too few cells does so even with `--keep-going`. Extra columns are ignored, unless two have the same name, and ids needn't be unique.
- An opening tag is copied as it was written, and a closing tag is written in small letters.
- Unless the run is refused, the review is always written, even if it's empty.
- Case doesn't matter in the glossary, except that the Turkish `I` doesn't match `ı`. Accents do, except in Greek, Arabic and Hebrew.
- A `*` in the glossary never stands for part of a time's "am" or "pm". It may lead from one negation to another, so `no*` matches "not".
- The negations are no, not, never, neither, nor, none, noone, nothing, nobody, nowhere, cannot, without and n't, with any apostrophe or with none, as in "dont".
- A negation is in another clause if its translation's clause has none of the span's other paired words from its own. It's on their other side if it's before or after all of those that are there, and has changed sides with the nearest.
- A soft hyphen, a joiner or a direction mark between two letters is ignored. A zero-width space ends a word.
- A name is a word of two or more letters that starts with a capital in both texts, and isn't a common English word like "Do" or "No". Nor is "Don" one, since it starts "don't".
- A lone capital that follows a word or a number in its clause is a word that counts, as in "Zone A" and also in "Make A Plan". It pairs only by the glossary.
- Numbers match in any script's digits, however they're grouped: 132 500 equals ١٣٢٥٠٠, and 2.5 equals 2,5. But a comma or a dot groups only before exactly three digits, a hyphen only with three or more on each side, and a space only before two or more. So `1,00,000` isn't 100,000, and `13-25-00` isn't 13 25 00. A phone number matches only as a whole. A character such as ½, ² or Ⅲ is a number of its own, and matches only itself.
- The separators that join digits only if the other text has the number are `，`, `．` and `：`, and a `'` or `’` before exactly three digits. The original's own join if the translation has the number, and no mark is inside it. The longest such reading wins.
- A code is Latin letters followed by a number, as in `P2` or `PM2.5`. A mark inside any one copy of it in the original parts them all. It ends at a space, case doesn't matter, and it counts as a number wherever these rules speak of one. It pairs only with itself, or by a glossary row that has all of it.
- A sign is a minus or a plus that touches a number, or a percent or currency sign on either side of one, with at most one space between. A minus comes before its number, and never straight after a letter or a digit, so `COVID-19`, `100-200` and `6-am` have none. Nor has `6 a.m.-7 p.m.`, or `降至-5`, so a `<b>-5</b>` that's translated that way goes to review.
- The minus of `-$5` or `-.5` is a sign, though it touches no digit. So are the `$` of `$-5` and `$.50`, and the plus of `50%+`.
- A sign that touches one number belongs to no other. One that's equally near two, as in `5 $ 10`, may pair as either's.
- A sign is a word that counts. It pairs with the same sign on the same number: a minus or a plus on the same side, and the others on either side. `-`, `−`, `–`, `－` and Unicode's two hyphens are one sign, and so are `+` and `＋`, and `%`, `％` and `٪`. Each currency sign is its own.
- A glossary row's original may be one sign alone, as in `$,dólares`, and then pairs only that sign. Its translation still needs a word.
- A span that begins or ends on either side of the space between two groups of digits parts the number there. Wherever the translation has that same whole run of digits, with a space at the same place, it's parted there too.
- An unpaired number in a stretch counts as a word from outside the span if some whole groups of its digits, between spaces, equal some whole groups of a number that the original has outside it. So it does, whatever its digits, if a number outside the span has no pair, unless that's in another sentence and the span has an unpaired word of its own.
- "am" or "pm" after a number, with nothing or only white space between, is a word that counts, and never a name. Its spellings include `p. m` and `a. m`, in either case. It pairs with any of its spellings after the same number, or by a glossary row for any of them. The verb "am" doesn't count, and the row `a.m.` doesn't match it.
- Any other "am" or "pm" needs a pair too, as in "six a.m.", "6-am" or "6 p m". "am" is the verb only if it has no dots, is beside "I" in its clause, and doesn't follow an hour there.
- The last dot of "p.m." is part of the word, so a stretch that ends with one takes it in. Where that dot ends a span and its sentence, it's also the span's punctuation: `<b>at 6 p.m.</b>` gives `<b>a las 6 pm.</b>`.
- If a sign, an "am" or a "pm" could be paired in several places, it goes with its own number: in that number's clause, with no other number between, and in the same order as the other numbers' do. One that's next to its number beats one that isn't.
- A time, however it's written, or a signed number is weak, as a repeated word that could be paired another way, if its translated "am", "pm" or sign is nearer to another number in its clause, outside the stretch, that could own it. That's an equal number, one whose same "am", "pm" or sign has no pair, or one that has no such sign in the original and is next to the sign's translation.
- Addresses match with or without `https://` and `www.`. Whatever is before a colon at the start of one is a label, and no part of it, unless it's `mailto` or the colon is followed by `//`.
- A repeated word with no name or number of its own sentence or line to follow goes with any other paired word that only they have in the original, or with the sentence that shares the most words with its own. If another copy's sentence has such a tie too, and the neighbors don't settle it, the match is weak.
- In telling copies apart, a word that the glossary pairs is a name if the original gives it a capital, unless it starts its sentence and its clause goes on.
- A pair is in an unrelated sentence if each of its two sentences, or lines, has a name or a number of its own that the other lacks, and one of those has changed sides.
- Where only position tells two copies apart, a number between them that was spelled out counts as missing, and any paired word outside the two copies' clauses counts as a name. If just one text has the second copy, those names and numbers have to stay on their side of the first. Position settles nothing between two sentences if one has a name or a number of its own, and they share none.
- A phrase keeps its own copy of a word or a number by having its paired words side by side, in any order. If two such ways overlap, or two phrases need the same copy, the match is weak.
- A phrase ends with its clause, at a `/` or an `&`, and at and, or, nor, but, plus, then, before, after, until, unless, if, when and while. If the translation parts its words, smaller parts of it are tried: the part that's shaped like the next item of a list, then words with nothing between them, and then each word with either neighbor.
- A longer glossary phrase beats a shorter one, unless a span covers only part of it. If the shorter is a synonym somewhere else, the match is weak unless the neighbors favor the longer.
- A span is placed as one stretch of whole words. In scripts without spaces, a stretch can end at any character. Letters after a number are a word of their own, as in `12a`, and so are those inside an entity.
- A span takes in punctuation only if the original's does, or to complete a pair of brackets or quotation marks. It takes in a symbol that isn't a sign if both texts have it on the same side, as in .5, ±5 or 5°, but never across a space. Before its words, that holds only for a mathematical or currency symbol, `.`, `#`, `@`, and the dashes `-`, `−` and `–`.
- Where two spans would cross, the one that opens later in the original is narrowed, or else left unplaced. A span may end up inside another that it wasn't in before.

### Decisions
- A decision may be in any case, and have any white space around it. A row with none is skipped, whatever else is in it.
- A row is compared with the original without its tags, so the original's other spans don't matter.
- A `'` where the review would put one to guard a cell is no part of the text, on either side of a bracket. The review doubles a text's own `'` in such a place, so a row never stands for two texts.
- An `ok` may mark part of a word. It needs no pair, and beats a sure match.
- An undecided span that gives way to a placed `ok` span is narrowed or unplaced, and never widened. An empty span at the very end of another counts as inside it.
- The summary counts a span that a decision settled as decided, and nowhere else. A row that lost to a later one isn't unused, and one whose translation has changed is.
- A run is refused for any decision but `ok` or `drop`, for an original or an `ok` translation without exactly one ⟦ and one later ⟧, and for a `drop` translation that has brackets but not one such pair.
- It's also refused if an `ok` translation's brackets hold nothing but white space, or part a letter from its accent. An accent is anything that's shown as one character with its letter, and not an unseen joiner.
- A decision in the old review was given to the run if one has the same opening tag, original, place, translation and `ok` or `drop`, with an `ok`'s brackets. That one counts even if it's unused or loses to a later one.

### Keeping going
- Standard error gets the message that would have refused the run, for each notice that's set aside, in order, and then the summary. If both texts are bad, that's the original's message. A run that's refused, or can't write an output, prints only why.
- With `--keep-going`, the summary ends with the number of notices that were set aside, even if that's 0.
- The review gives the same message in the reason for each span of a notice that's set aside. If the original's tags can't be read, each `<b`, `<strong` or `<a` tag counts as a span, even one with no `>`.
