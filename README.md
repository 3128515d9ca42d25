# Lines Still to Record

A command that matches a learning app's script with its recorded takes. It reuses what still fits, and lists what each voice actor must record.

    stet build
    tmp/main --script example/script.csv --takes example/takes.csv \
      --cast example/cast.csv --lists example/lists.csv --out tmp/plan

That writes the reports to tmp/plan, and prints:

    14 clips needed: 7 reused, 7 to record
      Ann Lee: 3
      Ben Okafor: 1
      Inés Ruiz: 3
    3 takes unused

## What it reads
Each input is a UTF-8 CSV file with a header. Columns may be in any order, and there may be others. Name each language by its two-letter code, such as en or es-MX. If you type a row by hand, put quotes around a text that has a comma. Without them it can be cut short unnoticed: in a log whose last column is `lines`, `…,I see 1,000 ants` is read as "I see 1".

| Option | Columns | |
|-|-|-|
| `--script` | line, character, language, delivery, text | `line` is the app's id for it. `delivery` is a word of your choice, or blank. |
| `--takes` | file, status, character, language, delivery, text | `status` is approved, unreviewed or rejected. Log the oldest take first. |
| `--cast` | character, language, actor | Every character in the script needs an actor in each of its languages. |
| `--lists` | list, language, item, text | Only templates need it. More columns hold other forms, such as a plural. |

**Mark a pronunciation** as `[spelling|pronunciation]`, in both the script and the log: `[a|name]`, `[a|sound]`, `[read|red]`. A marked word matches only the same word with the same mark.

**A template** has slots, and needs a clip for each way to fill them from its language's lists.

| Slot | Is filled with |
|-|-|
| `{animal}` | each item's text. Every `animal` slot in a line has the same item. |
| `{animal.plural}` | the item's cell in the column `plural` |
| `{animal by number.form}` | its cell in the column that the number's `form` cell names, for "one cat" and "two cats" |
| `{color by animal.gender number.form}` | its cell in the column that those cells name together, such as `feminine plural` |
| `{number#2}` | an item that's chosen apart from `{number}`, as in `{number} plus {number#2}` |

A slot can be in a mark, as in `[{letter}|sound]`.

**A script may expand to 1,000,000 lines** in all. Each plain line and each filling of a template counts as one, even where they share a clip. A row that would take the total past that is a mistake, and isn't counted. A full million short lines take several seconds and about 2 GB of memory.

## What it writes
- **audio-map.csv** has the file to play for each line that has a fitting take. For a template, `items` says which clip it is, as in `animal=cat;number=2`. The last approved take is chosen, or else the last unreviewed one.
- **record-ACTOR.csv** has each clip that the actor must record, with the lines that need it. To log new takes, copy its whole rows to the end of the log, and fill in `file` and `status` there. So give the log a list's columns, in the same order and with `lines` last, as example/takes.csv has them.
- **unused-takes.csv** has every other take, and why it isn't used.

A run replaces the whole `--out` folder, so don't keep edits there. It refuses a folder that has other files in it, or a recording list in which takes were logged. It also refuses a list that has rows and belongs to nobody in the cast, such as your own copy or that of an actor who has left, until you move or delete it. If such a list has only its header, it's removed.

It exits with 0 once the reports are saved, with 1 for mistakes in a sheet, which it lists by row, with 2 for a wrong option, an input that it can't read or a folder that it refuses, and with 3 if saving fails. If the reports were saved but the summary can't be printed, it exits with 101, or with 141 for a closed pipe.

## What's proved and what's tested
**The reports' rows** are proved to keep these rules, whatever lines, takes and cast were read. They're stated in src/rules.stet, and the reports that a run saves are made from those rows.
- The map plays only a logged take that isn't rejected. It has the line's character, language and delivery, and its text reads as the same words in that language.
- That take's text and the line's have the same pronunciations written in their marks, in the same order. So `[a|name]` never stands in for `[a|sound]`.
- Of the takes that fit, the map has the last approved one, or else the last unreviewed one.
- Each line, and each filling of a template, is in the map if it has a usable take. Otherwise its clip is on the list of the actor who is cast for it.
- A list has only its actor's clips that a line needs and that have no usable take. No two rows read as the same clip, on one list or on two.
- Each take's file is either in the map or among the unused takes, and never both.

It's also proved that each sheet's parser is given all of the file that was read, that a status is only known by its own name, that no two takes have exactly the same file name, and that the plan gives each unused take the right reason.

**The script's size** is proved too: the reports are never made from more than 1,000,000 lines, and a template has as many fillings as were counted.

**The folder** is proved to be replaced only if it's missing, or each thing that the disk listed in it was found to be a plain file that's a .DS_Store or has a report's name. A recording list counts only if it was read and no row has a file or a status, or if it had gone by then. One that has rows counts only if a new report has the same name. Nothing else in the program changes a file.

**The proofs stop at these jobs, which are only tested:**
- Reading the sheets, which includes that no row is skipped, which file is which sheet, which cell is in which column and who is cast as whom, and expanding templates.
- Refusing just the rows that would pass the limit, and doing so before they're expanded.
- Working out a text's words: which punctuation and capitals are ignored, and which letters a mark is on. That a Turkish `[I|name]` isn't `[i|name]` is part of this.
- A list's order and its `lines` cell, and the summary.
- Writing the rows as CSV under the right file names, and knowing a report again by its name and header. That includes whose list it is, and whether it has rows.
- Refusing an input that's in `--out`, saving all of the reports or none, and sparing a list that another run has just saved.

The tests compare all of the reports and the summary with a simple model, on generated scripts that have templates and two languages. They run the command through simulated kills, power cuts, disk faults and a second run at the same time. Scripts run the built program on the example, where they log its lists as described above, on links, on a log of 100,000 takes, and on scripts at and over the limit.

Nothing protects a file that's put in `--out`, or edited there, while a run is saving.
