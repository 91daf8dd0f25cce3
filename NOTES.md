# Notes

## Open questions
- **Which marks?** The spec doesn't name a format. Marks are the HTML tags `<b>`, `<strong>` and `<a …>`, because Markdown's `**` can't be told from a translator's own asterisks.
- **Should a weak match be marked before it's reviewed?** It is, and its notice is flagged, so that the reviewer corrects a proposal instead of starting from nothing.
- **What if a translation has something like a tag in it,** such as `<b>` or `<SUBURB>`? The run is refused. Escaping it would change the translation, and leaving it would make the added marks impossible to tell apart.

## Rules that must always hold
1. Removing the added marks gives back the translation exactly.
2. Every span of an original is either placed or listed as unplaced.
3. Placed spans nest properly: none cross, no link is inside a link, and a span that was inside another stays inside it.
4. A span with no supporting word pair is never placed.
5. A weak match always reaches the reviewer. In particular, a "not" or a number never drops out of a span unnoticed.
6. A run never overwrites the files that it was given to read.
