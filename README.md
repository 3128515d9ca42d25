# Lines Still to Record

A command that matches a learning app's script with its recorded takes. It reuses what still fits, and lists what each voice actor must record.

    stet build
    tmp/main --script example/script.csv --takes example/takes.csv \
      --cast example/cast.csv --lists example/lists.csv --out tmp/plan

That writes the reports to tmp/plan, and prints:

    14 clips needed: 7 reused, 7 to record
      Ann Lee: 3
      Ben Okafor: 1
      Inés Ruiz: 3
    3 takes unused

## What it reads
Each input is a UTF-8 CSV file with a header. Columns may be in any order, and there may be others. Name each language by its two-letter code, such as en or es-MX. If you type a row by hand, put quotes around a text that has a comma. Without them it can be cut short unnoticed: in a log whose last column is `lines`, `…,I see 1,000 ants` is read as "I see 1".

| Option | Columns | |
|-|-|-|
| `--script` | line, character, language, delivery, text | `line` is the app's id for it. `delivery` is a word of your choice, or blank. |
| `--takes` | file, status, character, language, delivery, text | `status` is approved, unreviewed or rejected. Log the oldest take first. |
| `--cast` | character, language, actor | Every character in the script needs an actor in each of its languages. |
| `--lists` | list, language, item, text | Only templates need it. More columns hold other forms, such as a plural. |

**Mark a pronunciation** as `[spelling|pronunciation]`, in both the script and the log: `[a|name]`, `[a|sound]`, `[read|red]`. A marked word matches only the same word with the same mark.

**A template** has slots, and needs a clip for each way to fill them from its language's lists.

| Slot | Is filled with |
|-|-|
| `{animal}` | each item's text. Every `animal` slot in a line has the same item. |
| `{animal.plural}` | the item's cell in the column `plural` |
| `{animal by number.form}` | its cell in the column that the number's `form` cell names, for "one cat" and "two cats" |
| `{color by animal.gender number.form}` | its cell in the column that those cells name together, such as `feminine plural` |
| `{number#2}` | an item that's chosen apart from `{number}`, as in `{number} plus {number#2}` |

A slot can be in a mark, as in `[{letter}|sound]`.

**A script may expand to 1,000,000 lines** in all. Each plain line and each filling of a template counts as one, even where they share a clip. A row that would take the total past that is a mistake, and isn't counted. A full million short lines take several seconds and about 2 GB of memory.

## What it writes
- **audio-map.csv** has the file to play for each line that has a fitting take. For a template, `items` says which clip it is, as in `animal=cat;number=2`. The last approved take is chosen, or else the last unreviewed one.
- **record-ACTOR.csv** has each clip that the actor must record, with the lines that need it. To log new takes without `--audio`, copy its whole rows to the end of the log, and fill in `file` and `status` there. So give the log a list's columns, in the same order and with `lines` last, as example/takes.csv has them.
- **unused-takes.csv** has every other take, and why it isn't used.
- **new-takes.csv** and **unknown-files.csv** are only written with `--audio`, as described below.

A run replaces the whole `--out` folder, so don't keep edits there. It refuses a folder that has other files in it, a recording list in which takes were logged, or a new-takes.csv in which a status was changed. It also refuses a list that has rows and belongs to nobody in the cast, such as your own copy or that of an actor who has left, until you move or delete it. If such a list has only its header, it's removed.

It exits with 0 once the reports are saved, with 1 for mistakes in a sheet, which it lists by row, or for names that `--flat` refuses, with 2 for a wrong option, an input or an audio folder that it can't read or a folder that it refuses, and with 3 if saving fails. If the reports were saved but the summary can't be printed, it exits with 101, or with 141 for a closed pipe.

## A round with the studio
Add `--audio DIR`, the folder that the log's paths start from, and the command names each recording and picks up what arrives. The example has no recordings, so this makes stand-ins for its logged takes:

    mkdir -p tmp/audio/en tmp/audio/es
    cp example/takes.csv tmp/takes.csv
    for file in $(sed 1d tmp/takes.csv | cut -d, -f1); do echo RIFF > tmp/audio/$file; done
    tmp/main --script example/script.csv --takes tmp/takes.csv --cast example/cast.csv \
      --lists example/lists.csv --audio tmp/audio --out tmp/plan

1. **Send a list.** Each row of record-ann-lee.csv now ends in `save as` and `why`. The studio saves the take under that name, and counts the last number upward for more takes. The code in it comes from the clip's language, character, delivery and words, so it stays right if the script changes meanwhile.

       ,,Owl,en,,I see two cows.,count,ann-lee-6cf86dfd3b319f7f-1.wav,new

2. **Get the files.** Put them anywhere in the audio folder, such as tmp/audio/monday, and run the command again. They go into the map as unreviewed takes, their clips leave the list, and the summary ends with `Audio: 3 found, 0 missing, 0 unknown`.
3. **Review them.** new-takes.csv lists what was found. Listen to each file, set its status to approved or rejected, and paste the rows at the end of the log. Then delete new-takes.csv, since a run won't replace it once a status has changed. Only the log's statuses count, so the map has a take that you've rejected until you log it and run again. An unreviewed row counts as rejected if a rejected row anywhere in the log has its code and number, with or without `--audio`, so you needn't review a backup too. An approved row still stands.
4. **Send a retake.** Run the command again. If you rejected "I see two cows.", it's back on Ann's list under the next number. A copy of the rejected file that has the same code and number is never picked up, whatever folder it's in.

       ,,Owl,en,,I see two cows.,count,ann-lee-6cf86dfd3b319f7f-2.wav,rejected

- **A found take** is an unlogged file that isn't empty, whose name ends in `CODE-N.wav`, in any case, for a clip that the script needs. If the log has that code and number, the log alone speaks for it. Found takes count as logged last, by number and then path.
- **A code and number** count under any extension of ASCII letters and digits. So a logged CODE-1.mp3 speaks for an unlogged CODE-1.wav, and with CODE-3.ogg in the log or the folder, the list offers CODE-4.wav.
- **A missing take** is a logged one whose file is absent or empty. The next best is chosen, or else the clip is listed. Unless it's rejected or no line needs it, its reason in unused-takes.csv is "file is missing", and so is its clip's `why`.
- **unknown-files.csv** has every other unlogged .wav file, such as one with a mistyped name, or for a line that has since been reworded.

Files and folders whose names open with a dot are passed over, and a link is only followed to a file in the folder. A logged path that's absolute or leads out of the folder is a mistake. A folder of 100,000 files adds about a second.

## A map without folders
If the app keeps its recordings in one folder, add `--flat`, with or without `--audio`. The map's `file` cell then has only what follows the path's last slash or backslash, so `en/day 1/Hello.wav` becomes `Hello.wav`. Takes are still looked for by their whole paths, which the other reports keep.

One folder can't hold two files of one name, even in different cases. So the run stops, and writes nothing, if a name in the map is also that of another clip's take, a rejected take or, with `--audio`, a file that's empty or is neither logged nor found. The example has such a pair:

    still-to-record: --flat: "en/001.wav" and "es/001.wav" have the same name, so rename one

Rename one of the files, and change its row in the log:

    sed 's|^es/|es/es-|' example/takes.csv > tmp/renamed.csv
    tmp/main --script example/script.csv --takes tmp/renamed.csv --cast example/cast.csv \
      --lists example/lists.csv --flat --out tmp/plan

With `--audio`, the app's build may copy any file in the audio folder, outside hidden and linked folders. So even an unlogged backup of a logged take stops the run. It's enough to move a file that the map doesn't use out of the audio folder, or into a hidden one such as .old.

## Limits
- Some texts that sound the same don't match, so the line is recorded again. `2+2` isn't `2 + 2`, `'Hello'` isn't `'hello'`, `Ọ̀rẹ́` isn't `ọ̀rẹ́`, and the French `(Bravo !)` isn't `(Bravo)`.
- Some that sound different do match. `2½"` fits `2½`, `1 1/2` fits `1, 1/2`, and `—5` fits `5`. So a sign that changes what's said needs a mark, as in `[—5|minus five]`.
- A text typed as `'-ing' is an ending` loses its first `'`, unless that's doubled.
- A slip in an item's `list` or `language` silently drops that item's clips, since the item then belongs to another list.
- A file is found in any folder that isn't hidden, even one called rejected.
- A link that leaves the audio folder and comes back may count as missing. That includes an absolute one that reaches the folder through another link.

## What's proved and what's tested
**The reports' rows** are proved to keep these rules, whatever lines, takes and cast were read. The rules are stated in src/rules.stet.
- The map plays only a logged or found take that isn't rejected or missing, and that has the line's character, language, delivery and words. Which texts count as the same words is only tested, and has the limits above.
- That take's text and the line's have the same pronunciations written in their marks, in the same order. So `[a|name]` never stands in for `[a|sound]`.
- An unreviewed take is never played if the log rejects its code and number. In these rules it counts as rejected.
- Of the takes that fit, the map has the last approved one, or else the last unreviewed one.
- Each line, and each filling of a template, is in the map if it has a usable take. Otherwise its clip is on the list of the actor who is cast for it.
- A list has only its actor's clips that a line needs and that have no usable take. No clip is listed twice, on one list or on two.
- Each take's path is either in the map or among the unused takes, with the right reason, and never both.

These rules know a take by its path, and not by its sound. So a copy of a rejected take, or a link to it, can be played if you approve it, or if its name doesn't have the rejected code and number. And an unused take may be the file that a link in the map leads to.

**The log** is proved to be accepted only if each status is approved, unreviewed or rejected, and no two takes have exactly the same path. Without `--audio`, no take is called missing.

**With `--audio`,** these are proved too, of the files that the run saw in the folder:
- Each file in the map was there, and wasn't empty. The map has the log's spelling, so it may say A.wav where the folder has a.wav.
- The log's takes keep their files, statuses, words and order, and found takes come after them. A found take is unreviewed, is taken for the clip whose code is in its name, and has a code and number that no row of the log has.
- Each `save as` is written from its clip's code, and a number that neither the folder nor the log has with that code.
- No two of a script's clips have the same code. That's checked on every run, which stops if they do.

**With `--flat`,** the rules above hold of the paths before they're cut, and these are proved as well:
- Each `file` cell in the map is what follows its path's last slash or backslash. No other cell or row of any report changes, so the same takes are chosen and the same clips are listed.
- No name in the map is also that of another clip's take or a rejected take, unless that take is missing. With `--audio`, each file that the run saw with such a name is a usable take of that clip. Both are checked on every run, which stops otherwise. The run doesn't look in hidden or linked folders.

**The script's size** is proved too: the reports are never made from more than 1,000,000 lines.

**The `--out` folder** is proved to be replaced only if the run saw nothing in it but a .DS_Store and plain files with reports' names. Nothing else in the program changes a file, so no recording is changed. It's also proved that the folder is kept if the run saw any of these, though other edits to a report can be lost:
- a recording list in which a row has a file or a status
- a new-takes.csv in which a status isn't unreviewed
- a list that has rows, unless a new list has the same name

**The proofs stop at these jobs, which are only tested:**
- Accepting good input. The proofs are about what a run saves, and don't say that it will save.
- Reading the sheets, which includes that no row is skipped, which file is which sheet, which cell is in which column and who is cast as whom, and filling in templates. Only the number of a template's fillings is proved.
- Refusing just the rows that would pass the limit, and doing so before they're expanded.
- Working out a text's words: which punctuation and capitals are ignored, and which letters a mark is on. That a Turkish `[I|name]` isn't `[i|name]` is part of this.
- Listing the audio folder, which includes which files are empty, where links lead, comparing paths, and refusing one that leads out.
- Working out a code, writing a name and reading one back. Across runs, two clips could only share a code by a clash in 64 bits of SHA-256, which isn't checked.
- That every take that should be found is found, and in order, that a take whose file is there isn't called missing, and that a name has the very next number.
- That `--flat` counts A.wav and a.wav as one name but two files, refuses a path that doesn't end in a name, and refuses nothing else.
- A list's order and its `lines` and `why` cells, the rows of new-takes.csv and unknown-files.csv, and the summary.
- Writing the rows as CSV under the right file names, and knowing a report again by its name and header. That includes whose list it is, and whether it has rows.
- Refusing an input that's in `--out`, saving all of the reports or none, and sparing a list that another run has just saved.

The tests compare all of the reports and the summary with a simple model, on generated scripts that have templates and two languages, with and without an audio folder and `--flat`. They run the command through simulated kills, power cuts, disk faults and a second run at the same time. Scripts run the built program on the example, where they log its lists and go through a round as described above, on links, on a log of 100,000 takes, on a folder of 100,000 files, and on scripts at and over the limit.

Nothing protects a file that's put in `--out`, or edited there, while a run is saving. And the map only knows the audio folder as it was during the run, so a file that was still being copied counts as there.
