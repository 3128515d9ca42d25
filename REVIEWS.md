# Reviews

## 2027-01-08, at 700b055
I ran the built program on about 40 pairs of texts in ten languages, on odd, empty and cut sheets, on its own map as input, on odd paths, names and links with `--audio` and `--flat`, and on odd `--out` folders. Apart from what's below, those were right. So were the 23 given cases, 30 rounds of list, deliver and paste with about 4,000 random clips each, and 120 runs into one folder, six at a time. A million lines with 100,000 found files and `--flat` took 6.5 s and 1.9 GB.

### Bugs, worst first
In each, the script has one line, and the log has one approved take with the same character, language and delivery. Every run exits with 0.

1. **Three dots beside a digit give a child the wrong words.** NOTES.md says that an ellipsis is ignored, and that the German "3." ("third") isn't "3". So the first two rows break rule 1, and the others break rule 4.

   | Language | Line | Take | Right answer | The program |
   |-|-|-|-|-|
   | de | `1... 2... 3...` (one, two, three) | `1. 2. 3.` (first, second, third) | record | reuses it |
   | en | `The answer is...5!` | `The answer is .5` | record | reuses it |
   | de | `Zähle bis 3...` | `Zähle bis 3…` | reuse | lists the line, and says that no line needs the take |
   | en | `3...2...1...Go!` | `3... 2... 1... Go!` | reuse | the same |

   If the script has both texts of the first row, the actor is asked only for `1. 2. 3.`, for both lines. With `--audio`, a file that was delivered for `1. 2. 3.` is found and played after the line is changed to `1... 2... 3...`.

2. **Some changes of punctuation or spacing alone have a line recorded again.** NOTES.md says that full stops, commas and spacing don't change the words, so each of these takes should be reused. The program lists the line.
   - In hi, the line `शाबाश।`, which ends in Hindi's full stop, and the take `शाबाश!`.
   - In ar, the line `مرحبا، صديقي`, which has Arabic's comma, and a take without that comma. With a Latin comma it's reused.
   - In zh, the line `你好，朋友！` and the take `你好朋友！`.
   - In en, the line `2+2` and the take `2 + 2`.

3. **A link to a file in the audio folder can be called missing.** With `--audio a`, log en/h.wav, a link to `../../a/es/r.wav`, which has sound. That's a file in DIR, so the take should be reused, as it is if the link is absolute or is `../es/r.wav`. The program calls it missing, lists the line, and prints advice to edit package.stet.

### Gaps for the owner to decide
I saw each of these. They follow from the tickets or NOTES.md, but could hurt.
- **A rejected take's copy can be played, by following README.md's round.** With backup/ann-CODE-1.wav and monday/ann-CODE-1.wav, new-takes.csv lists both, and the map has monday's. Reject that one, paste both rows, and the map has backup's, with no retake and no warning. A link named CODE-2.wav to a rejected CODE-1.wav is played too.
- **`--flat --audio` lets some files share a name in the map,** so a build that copies everything could ship the wrong one:
  - a rejected d1/h.wav that was moved to rejects/h.wav, beside its retake d2/h.wav
  - an unlogged es/1.mp3, which no report mentions, beside en/1.mp3
  - a rejected take that's still where it's logged, in .old/ or in a linked folder, since it counts as missing. Without `--audio`, the run stops for it.
- **`--flat` lets an unreviewed spare share the approved take's name,** so the app may play a take that nobody has heard, while the map says "approved".
- **`--flat` stops where the ticket asks for a map,** as for a rejected d1/1.wav and its approved retake d2/1.wav. See the open questions in NOTES.md.
- **The map can name a path that won't open on Linux,** even with `--audio`: a logged A.wav when only a.wav is there, Maße.wav for Masse.wav, or no/../h.wav when there's no folder "no". If a.wav is another recording, nothing says that A.wav is gone.
- **Deleting the unused takes can silence a line.** If the map's hello.wav is a link to the logged d/1.wav, then d/1.wav is called unused.
- **A logged name's code isn't compared with its row.** Log the file for "Hello" against the text "Bye", and it's played for "Bye".
- **A text that's corrected in new-takes.csv is lost** at the next run, unless a status was changed too.
- **A sign that's spoken can be ignored.** `This is a "!"` is given the take `This is a "."`, and the Spanish `,5` is given `5`.
- **A text that's cut short is believed.** A log's unquoted `I see 1,000 ants` is played for "I see 1". So is a log that's cut off there, if `text` is its last column.

## 2027-01-08, a second review, at 41e776c
The code is the same, so the findings above still stand. I looked where they didn't, on the built program: odd slots and word lists, other spreadsheets' CSV, about 90 more pairs of texts, a recast during a round, studios' stray files, piped sheets, and `--out` inside `--audio`. These larger trials found nothing wrong:
- 300 random sets of templates that agree in number and gender, against a model of my own.
- 200,000 random texts that look like formulas, numbers and dates. Logging their list left nothing to record.
- Actors' names with 4,692 different letters and marks. The next run knew each list again.
- 400 runs that were sent a fatal signal, at least 90 of them while saving, and a save that ran into a limit on file size. Each left one whole plan.
- A million takes, list items or mistakes, or a million lines that share a clip or have 12 slots. None took over 11 s or 3 GB. A million clips took 6 s with 100 actors, and 39 s with 1,000.

### Bugs, worst first
As above, there's one line and one approved take, and every run exits with 0.

1. **A full-width comma between digits is ignored, so a child hears the wrong number.** In ja, the line `１００，２００` (one number, 100,200) is given the take `１００、２００` (a hundred, two hundred), and the other way round. The line should be recorded, by rule 1, and NOTES.md says that a comma with a digit directly on each side counts. With `１、２００` and `１，２００` both in the script, the actor is asked only for the first, for both lines. The line `1，200` is also given the take `1, 200`.

2. **A line is recorded again though the log has its very text, if that opens with a quoted word ending.** Take the line `'{ending}' is an ending`, with the item `-ing`, and type `'-ing' is an ending` in the log. The texts are the same, byte for byte, so by rule 4 the take should be reused. The program lists the line, and says that no line needs the take, whose text it gives as `-ing' is an ending`. With that sentence in the script both as a template and as a plain line, the actor is asked for it twice, which SPEC.md rules out. NOTES.md lets a list's own ' be dropped, but this one is half of a pair of quotes. With the item `ing`, the take is reused.

3. **A word's opening capital can have a line recorded again.** NOTES.md says that it doesn't change the words, so each of these takes should be reused. The program lists the line.
   - In en, the line `Say 'Hello'` and the take `Say 'hello'`, or `(Well done)` and `(well done)`. With double quotes it's reused.
   - In yo, the line `Ọ̀rẹ́ mi` and the take `ọ̀rẹ́ mi`, whose first letter has a dot and a tone mark. `Ọmọ mi` does fit `ọmọ mi`.

4. **Signs that NOTES.md lists as ignored count inside a word, or beside another sign.** These are more cases of the first review's bug 2, in plain ASCII punctuation. Each take should be reused, and the program lists the line.

   | Language | Line | Take |
   |-|-|-|
   | en | `Say 'Hello!'` | `Say 'Hello'` |
   | en | `Say 'Hello.'` | `Say 'Hello'.` |
   | en | `(Well done!)` | `(Well done)` |
   | tr | `"kedi"yi bul` | `kediyi bul` |
   | ko | `"사과"를 찾아요` | `사과를 찾아요` |

### Gaps for the owner to decide
I saw each of these. They follow from the tickets, README.md or NOTES.md, or none of those speaks of them.
- **Fractions and spaced numbers can be given the wrong words.** `It is 2½" long` is given the take `It is 2½ long`, with no "inches", since ½ isn't a digit. `1 1/2` (one and a half) is given `1, 1/2`, and the French `100 200` (one number) is given `100, 200`.
- **So can a minus that's typed as a long dash, and an abbreviation.** `—5` is given `5`, `5 — 3` is given `5, 3`, and `No. 5` (number five) is given `No! 5!`.
- **A recast can have the new actor record twice.** Ann is sent ann-CODE-1.wav. Recast before she delivers, and Ben is sent ben-CODE-1.wav. Log hers as rejected, and his delivery is unknown, while his list asks for the clip again and says "rejected".
- **A slip in a list's name or language silently drops that item's clips.** With cat under `animal`, cow under `animals` and pig under en-US for en, `I see a {animal}` needs one clip. Nothing is left to record, and no line is said to need the other two takes. Nothing says that a list is used by no slot.
- **An unclosed quote can swallow rows, if a later row ends in an inch mark.** Type three rows whose texts are `"Hi, Sam`, `Bye` and `It is 6"`. They're read as one line, so the other two ids are in neither the map nor a list's `lines`.
- **Any unlogged file with the right name is played, whatever folder it's in.** That includes one in rejected/, in a file server's #recycle/, or in the folder of another app that has the same character and line.
- **Signs that look the same, or can't be seen, have a line recorded again.** A soft hyphen, a zero-width space or a right-to-left mark does so, as does `‘cat’` for `'cat'`. The list and unused-takes.csv then seem to have the same text.
- **A run changes who can use `--out`.** With a umask of 022, a team's folder goes from mode 770 to 750, and a private list from 600 to 644.
