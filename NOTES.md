# Notes

## Open questions
- **Should the French `(Bravo !)` fit `(Bravo)`?** It doesn't. The `!` leaves no gap, but the space that's typed before it does, as in `(Bravo )`. Dropping that space too would change those clips' codes.

## Rules that must always hold
1. A child never hears the wrong clip: a reused take has the line's spoken words, character, language and delivery.
2. A letter's name never stands in for its sound: a reused take has the same marked pronunciations, on the same words.
3. A rejected take is never chosen.
4. Nobody records a clip twice: one that many lines need is listed once, and one that has a usable take isn't listed.
5. No line is left silent: every clip that the script expands to is in the map or on a recording list.
6. A take is called unused exactly when the map doesn't use it.
7. A run never destroys my other files, and never leaves half of a new plan beside half of an old one. This doesn't cover a file that's put in `--out` during a save.
8. A run never removes a list that has rows, except to replace it with the same actor's new one.
9. A script that's too large is refused by its row, and my last reports are left as they were.
10. A name is never offered for two different clips, in this run or a later one, and never has a code and number that the audio folder or the log already has.
11. Rules 1 to 3 hold of found takes too, even if the script changes while the studio is recording.
12. With `--audio`, the map never names a missing or empty file, and no audio file is ever changed.
13. A run never replaces a new-takes.csv in which a status was changed.
14. `--flat` never changes which take is chosen, or what an actor is asked to record.
15. An unreviewed take is never played if the log rejects its code and number.
16. With `--flat --audio`, a name in the map belongs only to usable takes of its clip, among the files that the build may copy. Those are all the files in the audio folder, outside hidden and linked folders.

## Other rules
- The delivery must match, and a blank one matches only a blank one.
- An unreviewed take may be reused, and the map shows its status.
- An unreviewed row counts as rejected, in every report, if a rejected row has its code and number, whatever words that row has, and even if its file is gone.
- A recast character's old takes are reused until they're marked as rejected.
- Spacing, a word's opening capital and sentence punctuation don't change the spoken words, so "Well done!" fits "Well done.", "Polish" fits "polish" and "Sí, ¿vienes?" fits "¿Sí, vienes?", unless a mark tells them apart. A question mark counts.
- The punctuation that's ignored is full stops, commas, exclamation marks, ¿, ellipses, long dashes and double quotes. Any other sign counts, so "c-a-t" isn't "cat". So does a lone full stop directly before a digit, a comma or a long dash with a digit directly on each side, and anything in a mark. Hindi's `।` is ignored like `!`. Between digits, `,`, `，` and Arabic's `،` each match only themselves, and `、` is still ignored.
- Outside a mark, two or more full stops in a row are an ellipsis, even beside a digit.
- An ignored sign counts as a space, but leaves no gap directly before a `'`, `’` or `)` that ends a word. One ends a word if only punctuation stands between it and the next space, ignored sign or question mark, or the text's end. A `'` directly before ¡ or ¿ doesn't. So `Say 'Hello!';` fits `Say 'Hello';`, and `Well,'tis` fits `Well 'tis`.
- A digit inside a mark doesn't make a sign outside it count. So `[6|six]"` fits `[6|six]`, and in English `3.[5|five]` fits `3, [5|five]`, unless the sign is put in the mark.
- A lone full stop after a digit counts too, since the German "3." is "third", except under the codes en, es, fr, it and pt, alone or as in es-MX or es_MX. Under a name such as "English" it counts.
- `"` or `”` counts directly after a digit, even where it closes a quotation, and those two match each other.
- Outside a mark, a capital is ignored only if it opens a word and a small letter follows it. So "A" isn't "a", and "US" isn't "us". In a mark, the spelling's case is ignored, but the pronunciation's counts.
- I is the capital of ı in the languages tr, az, kk and tt, and of i in "English" and under any other two-letter code, alone or as in es-MX. Under any other name it matches only I.
- Numbers aren't spelled out, so "2" isn't "two".
- Case is ignored in the names of characters, languages, deliveries, actors, lists and columns, and in statuses. It counts in the ids of lines and items. Names pair I with i in every language, so the Turkish "AYI" isn't "Ayı".
- A line's id may appear once in each language, and an item once in each list and language. An item's id can't have a semicolon.
- A file may be logged once, however its case or slashes are written, and with any `..` in its path. The audio files are never opened, and without `--audio` a missing one isn't noticed.
- A blank or unknown status, or a blank cell that a slot needs, is a mistake and is never guessed.
- A row that's refused for the script's size, its id, its cast, a malformed slot or a missing list isn't counted toward the 1,000,000 lines. One whose mistake only shows once it's filled in, such as a bad mark, is counted.
- Sheets are read in the order cast, lists, script, takes. The first that has mistakes stops the run, and nothing is written. A misplaced quote or a wrong number of cells is reported by its line in the file, and hides the mistakes after it.
- Cells may be separated by commas, semicolons, tabs or bars. A row with more or fewer cells than its header is a mistake, since a stray comma may have cut its text short. So is one where the cell after the text opens with a space and the text doesn't.
- The log's `lines` column is optional, is ignored, and needn't be empty.
- Every actor in the cast gets a list, even an empty one. It's sorted by language, character and delivery, and then follows the script. Two actors whose names would give the same file name are refused.
- A recording list is for a spreadsheet, so a cell such as "-ing" gets a ' before it, which is dropped again when it's read. An opening ' that a list wouldn't have added is kept, as in "'90s music", and so is any in a file's name or the id of a line or an item. new-takes.csv is written like a list, but a path that a spreadsheet or the log would misread, such as -old/a.wav, gets ./ before it. The other reports are for programs, and their cells are unaltered.
- A list is known as an actor's by its file name alone, so record-ann-old.csv is replaced if an "Ann Old" is in the cast. A row of blank cells counts as a row, and an empty line doesn't. If several files are in the way, a run names the first.
- The command may not write beside `--out`, so it keeps no copy of the old folder. The save itself does build the new one there, in .partial-tree-of-NAME, which a killed run leaves until the next save.
- `--out` can't be `.` or a link, or hold an input, and the folder above it has to exist. A .DS_Store in it is dropped.

With `--audio`:
- The folder is read after the sheets. A logged path is absolute if it opens with either slash, or with a drive as in `C:\`. One that leaves the folder and comes back is a mistake too, even in a rejected row.
- A link is only followed to a file in DIR. A take that's logged through any other link is missing, and its clip is listed again. Nothing is printed about it.
- An absolute link is followed if it starts with DIR's real path, or with DIR as it was given if that's absolute. One that gets there through a link outside DIR has left and come back.
- A take is missing if its path leads to a folder, or has a name that opens with a dot.
- If several files have one path as the log compares them, such as A.wav and a.wav, the one that's spelled as in the log decides whether the take is missing. Failing that, it's missing if any of them is empty. If they aren't logged, only the first can be found, and the others are unknown.
- A name has a code and number if it ends in `CODE-N`, a dot and any extension of ASCII letters and digits, in any case. So a logged CODE-1.mp3 speaks for an unlogged CODE-1.wav, and CODE-3.ogg uses up its number. Only .wav files are found or unknown, and two rows of the log are two takes.
- A take's number may be of any length, and 01 is 1. An empty file, a link or a folder uses up the number in its name, and a name that opens with a dot doesn't.
- A file whose path isn't UTF-8 can't be named in the map, so it's unknown and never found.
- Paths are sorted by their bytes. new-takes.csv and unknown-files.csv are written even if they have no rows, and a run without `--audio` removes them.
- A line break in a language's or a character's name is hashed as a capital N, or else two clips could be joined into the same text. A script in which two clips still have the same code is a mistake.

With `--flat`:
- The map's `file` cell has only what follows the path's last slash or backslash, in the same spelling.
- Names are compared as the log compares paths, so en/A.wav and es/a.wav have one name. A take in the map may share its name with a spare take of its own clip, or with one whose file `--audio` shows to be absent. A link that leads nowhere or out of DIR, or a file whose path isn't UTF-8, counts as an empty file.
- A row of the log is for one file. So if the disk has both en/a.wav and en/A.wav, and that name is in the map, the run stops for each that isn't spelled as in the log.
- A take in the map whose path doesn't end in a name, such as `a.wav/` or `a.wav/.`, is a mistake.
- Names are checked after the sheets and the audio folder. All of their mistakes are listed by path, the run exits with 1, and nothing is written.
