# Notes

## Rules that must always hold
Rules 1 to 3 hold of found takes as well as logged ones, even if the script changes while the studio is recording.

1. A child never hears the wrong clip: a reused take has the line's spoken words, character, language and delivery.
2. A letter's name never stands in for its sound: a reused take has the same marked pronunciations, on the same words.
3. A rejected take is never chosen, and nor is an unreviewed one whose code and number the log rejects.
4. Nobody records a clip twice: one that many lines need is listed once, and one that has a usable take isn't listed.
5. No line is left silent: every clip that the script expands to is in the map or on a recording list.
6. A take is called unused exactly when the map doesn't use it.
7. A run never destroys my work. It changes no recording or other file of mine, never replaces a new-takes.csv in which a status was changed, and only removes a list that has rows to replace it with the same actor's new one. This doesn't cover a file that's put in `--out` during a save.
8. A run saves all of a new plan or none of it. So a script that's too large is refused by its row, and my last reports are left as they were.
9. A name is never offered for two different clips, in this run or a later one, and never has a code and number that the audio folder or the log already has.
10. With `--audio`, the map never names a missing or empty file.
11. `--flat` never changes which take is played, or what an actor is asked to record. So with `--audio`, a name in the map belongs only to usable takes of its clip, among all the files in the audio folder outside hidden and linked folders.

## Other rules
These are the ones that neither SPEC.md nor README.md gives.

### Which takes fit
- A blank delivery matches only a blank one.
- A recast character's old takes are reused until they're marked as rejected.
- A rejected row covers the unreviewed rows that have its code and number, in every report, whatever words it has and even if its file is gone.
- Spacing, a word's opening capital and sentence punctuation don't change the spoken words, so "Well done!" fits "Well done.", "Polish" fits "polish" and "Sí, ¿vienes?" fits "¿Sí, vienes?", unless a mark tells them apart.
- The punctuation that's ignored is full stops, commas, exclamation marks, ¿, ellipses, long dashes, double quotes and Hindi's `।`. Any other sign counts, such as a question mark or the hyphens of "c-a-t", and so does anything in a mark. Outside a mark, two or more full stops in a row are an ellipsis, even beside a digit.
- An ignored sign counts as a space, but leaves no gap directly before a `'`, `’` or `)` that ends a word. One ends a word if only punctuation stands between it and the next space, ignored sign or question mark, or the text's end. A `'` directly before ¡ or ¿ doesn't. So `Say 'Hello!';` fits `Say 'Hello';`, and `Well,'tis` fits `Well 'tis`.
- A lone full stop counts directly before a digit. It also counts after one, since the German "3." is "third", except under the codes en, es, fr, it and pt, alone or as in es-MX or es_MX. Under a name such as "English" it counts.
- A long dash, `,`, `，` or Arabic's `،` counts if it has a digit directly on each side, and then matches only itself. `、` is ignored even there.
- `"` or `”` counts directly after a digit, even where it closes a quotation, and those two match each other.
- A digit inside a mark doesn't make a sign outside it count. So `[6|six]"` fits `[6|six]`, and in English `3.[5|five]` fits `3, [5|five]`, unless the sign is put in the mark.
- Outside a mark, a capital is ignored only if it opens a word and a small letter follows it. So "A" isn't "a", and "US" isn't "us". In a mark, the spelling's case is ignored, but the pronunciation's counts.
- I is the capital of ı in the languages tr, az, kk and tt, and of i in "English" and under any other two-letter code, alone or as in es-MX. Under any other name it matches only I.
- Numbers aren't spelled out, so "2" isn't "two".

### Sheets
- Sheets are read in the order cast, lists, script, takes. The first that has mistakes stops the run. A misplaced quote or a wrong number of cells is reported by its line in the file, and hides the mistakes after it.
- Cells may be separated by commas, semicolons, tabs or bars. A row with more or fewer cells than its header is a mistake, since a stray comma may have cut its text short. So is one where the cell after the text opens with a space and the text doesn't.
- A blank or unknown status, or a blank cell that a slot needs, is a mistake and is never guessed.
- Case is ignored in the names of characters, languages, deliveries, actors, lists and columns, and in statuses. It counts in the ids of lines and items. Names pair I with i in every language, so the Turkish "AYI" isn't "Ayı".
- A line's id may appear once in each language, and an item once in each list and language. An item's id can't have a semicolon.
- A file may be logged once, however its case or slashes are written, and with any `..` in its path.
- The log's `lines` column is optional, is ignored, and needn't be empty.
- Two actors whose names would give the same file name are refused.
- A row that's refused for its id, its cast, a malformed slot or a missing list isn't counted toward the 1,000,000 lines. One whose mistake only shows once it's filled in, such as a bad mark, is counted.

### Reports and `--out`
- Every actor in the cast gets a list, even an empty one. It's sorted by language, character and delivery, and then follows the script.
- A recording list is for a spreadsheet, so a cell such as "-ing" gets a ' before it, which is dropped again when it's read. An opening ' that a list wouldn't have added is kept, as in "'90s music", and so is any in a file's name or the id of a line or an item. new-takes.csv is written like a list, but a path that a spreadsheet or the log would misread, such as -old/a.wav, gets ./ before it. The other reports are for programs, and their cells are unaltered.
- A list is known as an actor's by its file name alone, so record-ann-old.csv is replaced if an "Ann Old" is in the cast. A row of blank cells counts as a row, and an empty line doesn't. If several files are in the way, a run names the first.
- `--out` can't be `.` or a link, or hold an input, and the folder above it has to exist. A .DS_Store in it is dropped.
- No copy of the old folder is kept. The new one is built beside it, in .partial-tree-of-NAME, which a killed run leaves until the next save.

### With `--audio`
- The folder is read after the sheets, and its files are never opened.
- A logged path is absolute if it opens with either slash, or with a drive as in `C:\`. One that leaves the folder and comes back is a mistake too, even in a rejected row.
- A take is missing if its path leads to a folder, has a name that opens with a dot, or goes through a link that isn't followed. Nothing is printed about such a link.
- An absolute link is followed if it starts with the folder's real path, or with the folder as it was given if that's absolute.
- If several files have one path as the log compares them, such as A.wav and a.wav, the one that's spelled as in the log decides whether the take is missing. Failing that, it's missing if any of them is empty. If they aren't logged, only the first can be found, and the others are unknown.
- A take's number may be of any length, and 01 is 1. An empty file, a link or a folder uses up the number in its name, and a name that opens with a dot doesn't.
- A file whose path isn't UTF-8 can't be named in the map, so it's unknown and never found.
- Paths are sorted by their bytes. new-takes.csv and unknown-files.csv are written even if they have no rows, and a run without `--audio` removes them.
- A line break in a language's or a character's name is hashed as a capital N, or else two clips could be joined into the same text. A script in which two clips still have the same code is a mistake.

### With `--flat`
- Names are compared as the log compares paths. A take in the map may share its name with a spare take of its own clip, or with one whose file `--audio` shows to be absent. A link that leads nowhere or out of the folder, or a file whose path isn't UTF-8, counts as an empty file.
- A row of the log is for one file. So if the disk has both en/a.wav and en/A.wav, and that name is in the map, the run stops for each that isn't spelled as in the log.
- A take in the map whose path doesn't end in a name, such as `a.wav/` or `a.wav/.`, is a mistake.
- Names are checked after the sheets and the audio folder, and all of their mistakes are listed by path.
