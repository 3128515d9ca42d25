# Lines Still to Record

The script of a children's learning app keeps changing after the actors have recorded it. This command matches the current script with the log of recorded takes. It reuses each take that still fits, and lists what each voice actor must record.

## Running it
The folder example/ has a small script, a log of takes, a cast and some word lists. From the top of the project, build the program and run it on them:

    stet build
    tmp/main --script example/script.csv --takes example/takes.csv \
      --cast example/cast.csv --lists example/lists.csv --out tmp/plan

It prints a summary:

    14 clips needed: 7 reused, 7 to record
      Ann Lee: 3
      Ben Okafor: 1
      Inés Ruiz: 3
    3 takes unused

A *clip* is some words that one character says in one language, with one delivery. A *take* is a recording of a clip. The run writes three kinds of report to tmp/plan:

- **audio-map.csv** tells the app which file to play for each line that has a fitting take, and gives that take's status. The last approved take is chosen, or else the last unreviewed one. A rejected take is never chosen.
- **record-ACTOR.csv** has each clip that the actor must record, with the lines that need it. A clip appears once, however many lines need it.
- **unused-takes.csv** has every other take, and says why it isn't used.

When the actors have recorded their lists, copy the lists' whole rows to the end of the log, fill in `file` and `status` there, and run the command again. For that, the log needs a list's columns, in the same order and with `lines` last, as example/takes.csv has them. The command can also pick the new files up itself, as [A round with the studio](#a-round-with-the-studio) shows.

## Writing the sheets
Each input is a UTF-8 CSV file with a header. Its columns may be in any order, and it may have others.

| Option | Columns | Notes |
|-|-|-|
| `--script` | line, character, language, delivery, text | `line` is the app's id for the line. `delivery` is a word of your choice, or blank. |
| `--takes` | file, status, character, language, delivery, text | `status` is approved, unreviewed or rejected. Log the oldest take first. |
| `--cast` | character, language, actor | Every character in the script needs an actor in each of its languages. |
| `--lists` | list, language, item, text | Only templates need this sheet. More columns hold other forms, such as a plural. |

Name each language by its two-letter code, such as en or es-MX.

**Mark a pronunciation** as `[spelling|pronunciation]`, in both the script and the log, as in `[a|name]`, `[a|sound]` or `[read|red]`. A marked word matches only the same word with the same mark.

**A template** is a line that has slots. It needs a clip for each way to fill them from its language's lists.

| Slot | Is filled with |
|-|-|
| `{animal}` | each item's text. Every `animal` slot in a line has the same item. |
| `{animal.plural}` | the item's cell in the column `plural` |
| `{animal by number.form}` | its cell in the column that the number's `form` cell names, for "one cat" and "two cats" |
| `{color by animal.gender number.form}` | its cell in the column that those cells name together, such as `feminine plural` |
| `{number#2}` | an item that's chosen apart from `{number}`, as in `{number} plus {number#2}` |

A slot can be in a mark, as in `[{letter}|sound]`. In the map, the `items` cell says which of a template's clips a row is for, as in `animal=cat;number=2`.

## When a run stops
A run replaces the whole `--out` folder, so don't keep edits there. It refuses a folder that has other files in it, a recording list in which takes were logged, or a new-takes.csv in which a status was changed. It also refuses a list that has rows and belongs to nobody in the cast, such as your own copy or that of an actor who has left, until you move or delete it. If such a list has only its header, it's removed.

| Exit code | Meaning |
|-|-|
| 0 | The reports were saved. |
| 1 | A sheet has mistakes, which are listed by row, or `--flat` refuses some names. Nothing was written. |
| 2 | An option is wrong, an input or the audio folder can't be read, or `--out` is refused. Nothing was written. |
| 3 | Saving failed. |
| 101 or 141 | The reports were saved, but the summary couldn't be printed. 141 is for a closed pipe. |

## A round with the studio
Add `--audio DIR`, the folder that the log's paths start from, and the command names each recording, picks up what arrives and notices what has gone. The example has no recordings, so this makes stand-ins for its logged takes:

    mkdir -p tmp/audio/en tmp/audio/es
    cp example/takes.csv tmp/takes.csv
    for file in $(sed 1d tmp/takes.csv | cut -d, -f1); do echo RIFF > tmp/audio/$file; done
    tmp/main --script example/script.csv --takes tmp/takes.csv --cast example/cast.csv \
      --lists example/lists.csv --audio tmp/audio --out tmp/plan

1. **Send a list.** Each row of record-ann-lee.csv now ends in `save as` and `why`. The studio saves the take under that name, and counts the last number upward for more takes. The code in the name comes from the clip's language, character, delivery and words, so it stays right if the script changes meanwhile.

       ,,Owl,en,,I see two cows.,count,ann-lee-6cf86dfd3b319f7f-1.wav,new

2. **Get the files.** Put them anywhere in the audio folder, such as tmp/audio/monday, and run the command again. They go into the map as unreviewed takes, their clips leave the list, and the summary ends with `Audio: 3 found, 0 missing, 0 unknown`.
3. **Review them.** new-takes.csv lists what was found. Listen to each file, set its status to approved or rejected, and paste the rows at the end of the log. Then delete new-takes.csv, since a run won't replace it once a status has changed. Only the log's statuses count, so the map has a take that you've rejected until you log it and run again.
4. **Send a retake.** Run the command again. If you rejected "I see two cows.", it's back on Ann's list under the next number.

       ,,Owl,en,,I see two cows.,count,ann-lee-6cf86dfd3b319f7f-2.wav,rejected

The summary's last line counts three things:

- **A found take** is an unlogged file that isn't empty, and whose name ends in `CODE-N.wav`, in any case, for a clip that the script needs. Found takes count as logged last, by number and then by path.
- **A missing take** is a logged one whose file is absent or empty. The next best take is chosen, or else the clip is listed. Unless it's rejected or no line needs it, its reason in unused-takes.csv is "file is missing", and so is its clip's `why`.
- **An unknown file** is any other unlogged .wav file, such as one with a mistyped name, or one for a line that has since been reworded. These are listed in unknown-files.csv.

If the log has a code and number, the log alone speaks for it, so an unlogged copy of a rejected file is never picked up. You needn't review a logged backup either. With or without `--audio`, an unreviewed row counts as rejected if a rejected row has its code and number, though an approved row still stands.

A code and number count in any case, and under any extension of ASCII letters and digits. So a logged CODE-1.mp3 speaks for an unlogged CODE-1.wav, and with CODE-3.ogg in the log or the folder, the list offers CODE-4.wav.

Files and folders whose names open with a dot are passed over, and a link is only followed to a file in the folder. A logged path that's absolute or leads out of the folder is a mistake.

## A map without folders
If the app keeps its recordings in one folder, add `--flat`, with or without `--audio`. The map's `file` cell then has only what follows the path's last slash or backslash, so `en/day 1/Hello.wav` becomes `Hello.wav`. Takes are still looked for by their whole paths, which the other reports keep.

One folder can't hold two files of one name, even in different cases. So the run stops if a name in the map is also that of another clip's take, a rejected take or, with `--audio`, a file that's empty or is neither logged nor found. The example has such a pair:

    still-to-record: --flat: "en/001.wav" and "es/001.wav" have the same name, so rename one

Rename one of the files, and change its row in the log:

    sed 's|^es/|es/es-|' example/takes.csv > tmp/renamed.csv
    tmp/main --script example/script.csv --takes tmp/renamed.csv --cast example/cast.csv \
      --lists example/lists.csv --flat --out tmp/plan

With `--audio`, the app's build may copy any file in the audio folder, outside hidden and linked folders. So even an unlogged backup of a logged take stops the run. It's enough to move a file that the map doesn't use out of the audio folder, or into a hidden one such as .old.

## Limits
**Size**
- A script may expand to 1,000,000 lines in all. Each plain line and each filling of a template counts as one, even where they share a clip. A row that would take the total past that is a mistake, and isn't counted.
- A million short lines take several seconds and about 2 GB of memory. An audio folder of 100,000 files adds about a second.

**Sheets**
- A text that has a comma needs quotes around it, or it can be cut short unnoticed. In a log whose last column is `lines`, the hand-typed row `…,I see 1,000 ants` is read as "I see 1".
- A text that's typed as `'-ing' is an ending` loses its first `'`, unless that's doubled.
- A slip in an item's `list` or `language` silently drops that item's clips, since the item then belongs to another list.

**Comparing texts**
- Some texts that sound the same don't match, so the line is recorded again. `2+2` isn't `2 + 2`, `'Hello'` isn't `'hello'`, `Ọ̀rẹ́` isn't `ọ̀rẹ́`, and the French `(Bravo !)` isn't `(Bravo)`.
- Some texts that sound different do match. `2½"` fits `2½`, `1 1/2` fits `1, 1/2`, and `—5` fits `5`. So a sign that changes what's said needs a mark, as in `[—5|minus five]`.

**Recordings**
- Without `--audio`, a take whose file has gone isn't noticed.
- A file is found in any folder that isn't hidden, even one called rejected.
- A take is known by its path, and not by its sound. So a copy of a rejected take, or a link to it, can be played if you approve it, or if its name doesn't have the rejected code and number. And an unused take may be the file that a link in the map leads to.
- The map has the log's spelling, so it may say A.wav where the folder has a.wav.
- A link that leaves the audio folder and comes back may count as missing. That includes an absolute one that reaches the folder through another link.
- The map only knows the audio folder as it was during the run, so a file that was still being copied counts as there.
- Across runs, two clips could share a code by a clash in 64 bits of SHA-256, which isn't checked.

**The `--out` folder**
- An edit to a report can be lost, unless it's one of those that stop a run.
- Nothing protects a file that's put in the folder, or edited there, while a run is saving.

## What's proved and what's tested
The choice of takes is proved. Whatever lines, takes and cast were read, the map never plays a rejected take, or one whose words, marked pronunciations, character, language or delivery aren't the line's. Every line is in the map or has its clip on its actor's list, and no clip is listed twice. It's also proved that the program changes no file except by replacing `--out`.

The steps before and after that choice are only tested. They include reading the sheets, filling in templates, deciding which texts have the same words, listing the audio folder and writing the CSV files. The proofs are about what a run saves, so it's also only tested that good input is accepted.

`stet prove --thorough` checks the proofs, and `stet test --thorough --scripts` runs the tests. The rest of this page gives the detail.

### Proved
The claims about a whole run are at the end of src/main.stet, and src/rules.stet states the rules for the reports' rows.

- **The map** plays only a logged or found take that isn't rejected or missing, and that has the line's character, language, delivery and words, with the same pronunciations in the same order. Of those takes, it has the last approved one, or else the last unreviewed one. It never has an unreviewed take whose code and number the log rejects.
- **The lists** have just the clips that a line needs and that have no usable take. Each is listed once, for the actor who is cast for it.
- **Each take's path** is either in the map or among the unused takes, with the right reason, and never both.
- **The log** is accepted only if each status is one of the three, and no two takes have exactly the same path. Without `--audio`, no take is called missing.
- **The script** that the reports are made from never has more than 1,000,000 lines.
- **With `--audio`,** the run saw each file in the map, and saw that it wasn't empty. The log's takes keep their files, statuses, words and order. A found take comes after them, is unreviewed, is taken for the clip whose code is in its name, and has a code and number that the log doesn't. Each `save as` is written from its clip's code, and a number that neither the folder nor the log has with that code.
- **With `--flat`,** these rules hold of the paths before they're cut. Each `file` cell in the map is what follows its path's last slash or backslash, and no other cell or row of any report changes.
- **The `--out` folder** is replaced only if the run saw nothing in it but a .DS_Store and plain files with reports' names. It's kept if the run saw a list in which a row has a file or a status, a new-takes.csv in which a status isn't unreviewed, or a list that has rows and no new one of the same name.

### Checked on every run
A proved check stops the run unless these hold.

- With `--audio`, no two of a script's clips have the same code.
- With `--flat`, no name in the map is also that of another clip's take or a rejected take, unless that take is missing. With `--audio` too, each file that the run saw with such a name is a usable take of that clip. The run doesn't look in hidden or linked folders.

### Only tested
- **Reading the sheets** includes that no row is skipped, which file is which sheet, which cell is in which column, and who is cast as whom.
- **Filling in templates** is only tested, apart from the number of fillings. So is refusing just the rows that would pass the limit, before they're expanded.
- **Working out a text's words** includes which punctuation and capitals are ignored, which letters a mark is on, and that a Turkish `[I|name]` isn't `[i|name]`.
- **Listing the audio folder** includes which files are empty, where links lead, comparing paths, and refusing one that leads out.
- **Picking up takes** includes working out a code, writing a name and reading it back, and offering the very next number. It also includes that every take that should be found is found, in order, and that one whose file is there isn't called missing.
- **Comparing names for `--flat`** includes counting A.wav and a.wav as one name but two files, refusing a path that doesn't end in a name, and refusing nothing else.
- **Writing the reports** includes their CSV and their file names, a list's order and its `lines` and `why` cells, the rows of new-takes.csv and unknown-files.csv, and the summary.
- **Saving** includes knowing an old report by its name and header, whose list it is and whether it has rows. It also includes refusing an input that's in `--out`, saving all of the reports or none, and sparing a list that another run has just saved.

The tests compare all of the reports and the summary with a simple model, on generated scripts that have templates and two languages, with and without `--audio` and `--flat`. They run the command through simulated kills, power cuts, disk faults and a second run at the same time. Scripts run the built program on the example and a round with the studio, on links, on 100,000 takes and files, and on scripts at and over the limit.
