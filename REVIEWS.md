# Reviews

## 2027-01-08, at 700b055
I ran the built program on about 40 pairs of texts in ten languages, on odd, empty and cut sheets, on its own map as input, on odd paths, names and links with `--audio` and `--flat`, and on odd `--out` folders. Apart from what's below, those were right. So were the 23 given cases, 30 rounds of list, deliver and paste with about 4,000 random clips each, and 120 runs into one folder, six at a time. A million lines with 100,000 found files and `--flat` took 6.5 s and 1.9 GB.

### Bugs, worst first
In each, the script has one line, and the log has one approved take with the same character, language and delivery. Every run exits with 0.

1. **Three dots beside a digit give a child the wrong words.** NOTES.md says that an ellipsis is ignored, and that the German "3." ("third") isn't "3". So the first two rows break rule 1, and the others break rule 4.

   | Language | Line | Take | Right answer | The program |
   |-|-|-|-|-|
   | de | `1... 2... 3...` (one, two, three) | `1. 2. 3.` (first, second, third) | record | reuses it |
   | en | `The answer is...5!` | `The answer is .5` | record | reuses it |
   | de | `Zähle bis 3...` | `Zähle bis 3…` | reuse | lists the line, and says that no line needs the take |
   | en | `3...2...1...Go!` | `3... 2... 1... Go!` | reuse | the same |

   If the script has both texts of the first row, the actor is asked only for `1. 2. 3.`, for both lines. With `--audio`, a file that was delivered for `1. 2. 3.` is found and played after the line is changed to `1... 2... 3...`.

2. **Some changes of punctuation or spacing alone have a line recorded again.** NOTES.md says that full stops, commas and spacing don't change the words, so each of these takes should be reused. The program lists the line.
   - In hi, the line `शाबाश।`, which ends in Hindi's full stop, and the take `शाबाश!`.
   - In ar, the line `مرحبا، صديقي`, which has Arabic's comma, and a take without that comma. With a Latin comma it's reused.
   - In zh, the line `你好，朋友！` and the take `你好朋友！`.
   - In en, the line `2+2` and the take `2 + 2`.

3. **A link to a file in the audio folder can be called missing.** With `--audio a`, log en/h.wav, a link to `../../a/es/r.wav`, which has sound. That's a file in DIR, so the take should be reused, as it is if the link is absolute or is `../es/r.wav`. The program calls it missing, lists the line, and prints advice to edit package.stet.

### Gaps for the owner to decide
I saw each of these. They follow from the tickets or NOTES.md, but could hurt.
- **A rejected take's copy can be played, by following README.md's round.** With backup/ann-CODE-1.wav and monday/ann-CODE-1.wav, new-takes.csv lists both, and the map has monday's. Reject that one, paste both rows, and the map has backup's, with no retake and no warning. A link named CODE-2.wav to a rejected CODE-1.wav is played too.
- **`--flat --audio` lets some files share a name in the map,** so a build that copies everything could ship the wrong one:
  - a rejected d1/h.wav that was moved to rejects/h.wav, beside its retake d2/h.wav
  - an unlogged es/1.mp3, which no report mentions, beside en/1.mp3
  - a rejected take that's still where it's logged, in .old/ or in a linked folder, since it counts as missing. Without `--audio`, the run stops for it.
- **`--flat` lets an unreviewed spare share the approved take's name,** so the app may play a take that nobody has heard, while the map says "approved".
- **`--flat` stops where the ticket asks for a map,** as for a rejected d1/1.wav and its approved retake d2/1.wav. See the open questions in NOTES.md.
- **The map can name a path that won't open on Linux,** even with `--audio`: a logged A.wav when only a.wav is there, Maße.wav for Masse.wav, or no/../h.wav when there's no folder "no". If a.wav is another recording, nothing says that A.wav is gone.
- **Deleting the unused takes can silence a line.** If the map's hello.wav is a link to the logged d/1.wav, then d/1.wav is called unused.
- **A logged name's code isn't compared with its row.** Log the file for "Hello" against the text "Bye", and it's played for "Bye".
- **A text that's corrected in new-takes.csv is lost** at the next run, unless a status was changed too.
- **A sign that's spoken can be ignored.** `This is a "!"` is given the take `This is a "."`, and the Spanish `,5` is given `5`.
- **A text that's cut short is believed.** A log's unquoted `I see 1,000 ants` is played for "I see 1". So is a log that's cut off there, if `text` is its last column.
