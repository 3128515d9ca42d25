# Lines Still to Record

A command that matches a learning app's script with its recorded takes. It reuses what still fits, and lists what each voice actor must record.

    stet build
    tmp/main --script example/script.csv --takes example/takes.csv \
      --cast example/cast.csv --lists example/lists.csv --out tmp/plan

That writes the reports to tmp/plan, and prints:

    14 clips needed: 7 reused, 7 to record
      Ann Lee: 3
      Ben Okafor: 1
      Inés Ruiz: 3
    3 takes unused

## What it reads
Each input is a UTF-8 CSV file with a header. Columns may be in any order, and there may be others.

| Option | Columns | |
|-|-|-|
| `--script` | line, character, language, delivery, text | `line` is the app's id for it. `delivery` is a word of your choice, or blank. |
| `--takes` | file, status, character, language, delivery, text | `status` is approved, unreviewed or rejected. Log the oldest take first. |
| `--cast` | character, language, actor | Every character in the script needs an actor in each of its languages. |
| `--lists` | list, language, item, text | Only templates need it. More columns hold other forms, such as a plural. |

**Mark a pronunciation** as `[spelling|pronunciation]`, in both the script and the log: `[a|name]`, `[a|sound]`, `[read|red]`. A marked word matches only the same word with the same mark.

**A template** has slots, and needs a clip for each way to fill them from its language's lists.

| Slot | Is filled with |
|-|-|
| `{animal}` | each item's text. Every `animal` slot in a line has the same item. |
| `{animal.plural}` | the item's cell in the column `plural` |
| `{animal by number.form}` | its cell in the column that the number's `form` cell names, for "one cat" and "two cats" |
| `{color by animal.gender number.form}` | its cell in the column that those cells name together, such as `feminine plural` |
| `{number#2}` | an item that's chosen apart from `{number}`, as in `{number} plus {number#2}` |

A slot can be in a mark, as in `[{letter}|sound]`.

## What it writes
- **audio-map.csv** has the file to play for each line that has a fitting take. For a template, `items` says which clip it is, as in `animal=cat;number=2`. The last approved take is chosen, or else the last unreviewed one.
- **record-ACTOR.csv** has each clip that the actor must record, with the lines that need it. To log new takes, copy its whole rows to the end of the log, and fill in `file` and `status` there. So give the log a list's columns, in the same order and with `lines` last, as example/takes.csv has them.
- **unused-takes.csv** has every other take, and why it isn't used.

A run replaces the whole `--out` folder, so don't keep edits there. It refuses a folder that has other files in it, or a recording list in which takes were logged.

It exits with 0 once the reports are saved, with 1 for mistakes in a sheet, which it lists by row, with 2 for a wrong option, an input that it can't read or a folder that it refuses, and with 3 if saving fails.

## What's proved and what's tested
These are proved of the plan, for any expanded script and any log:
- A reused take is in the log, isn't rejected, and has the line's words, marked pronunciations, character, language and delivery.
- Every clip that's needed has a take or is to be recorded.
- A clip is to be recorded only if a line needs it and it has no usable take.
- No file that's called unused is played, and every other take's file is.

It's also proved that the folder is replaced only after the search for other files has found none.

The rest is only tested: reading the sheets, expanding templates, working out a text's words and marks, that search, and writing the plan out with each clip once, on the right actor's list. The whole command is compared with a simple model. It's also run through simulated kills, power cuts, disk faults and a second run at the same time.
