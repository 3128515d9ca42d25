# Notes

## Open questions
- **Must the delivery match?** SPEC.md pairs takes by language and delivery too, but leaves both out of its "only when" sentence. Both must match here, and a blank delivery matches only a blank one.
- **Which edits leave the spoken words the same?** Here, spacing, a word's opening capital and sentence punctuation do, so "Well done!" fits "Well done." A question mark doesn't. In doubt a line is recorded again, since that costs less than a child hearing the wrong thing.
- **May a take that nobody has reviewed be reused?** SPEC.md bars only rejected takes, so it may, and the map shows its status.
- **What happens when a character is recast?** SPEC.md doesn't pair by actor, so the former actor's takes are reused until they're marked as rejected.

## Rules that must always hold
1. A child never hears the wrong clip: a reused take has the line's spoken words, character, language and delivery.
2. A letter's name never stands in for its sound: a reused take has the same marked pronunciations, on the same words.
3. A rejected take is never chosen.
4. Nobody records a clip twice: one that many lines need is listed once, and one that has a usable take isn't listed.
5. No line is left silent: every clip that the script expands to is in the map or on a recording list.
6. A take is called unused exactly when the map doesn't use it.
7. A run never destroys my other files, and never leaves half of a new plan beside half of an old one.
