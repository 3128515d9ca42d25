// still-to-record --script FILE --takes FILE --cast FILE [--lists FILE] [--audio DIR] [--flat]
//   --out DIR
import cli
import error
import io
import printf
import ./audio_folder
import ./cast { Cast }
import ./clips { Cue, Take }
import ./flat_map
import ./matching
import ./old_reports
import ./output
import ./pickup { Pickup }
import ./reports
import ./rules
import ./script
import ./sheets
import ./tables { Rows, Tables }
import ./take_log
import ./word_lists { WordLists }

const program = "still-to-record"

// Matches a script with its recorded takes, and lists what each actor must record.
data Options {
  script: cli.File,  // CSV of line, character, language, delivery, text
  takes: cli.File,   // CSV of file, status, character, language, delivery, text
  cast: cli.File,    // CSV of character, language, actor
  lists: cli.File?,  // CSV of list, language, item, text, for templates
  audio: cli.File?,  // the folder that the log's paths start from, to look for the takes in
  flat: Bool,        // leave the folders out of the map, so that it has only each file's name
  out: cli.File,     // the folder for the reports, which replace an earlier run's
}

Options is cli.Cli { audio as "--audio DIR", out as "--out DIR" }

// Whatever is saved was rendered from the tables that were made, and only the map's paths may
// differ.
claim before output.save(_, files) {
  last Tables.of(_, _, _) returned rows
    and last reports.render(shown) returned rendered
    and rendered == files
    and identical(shown, Tables { ..rows, audio_map: shown.audio_map })
    and if flatten never called {
      shown.audio_map == rows.audio_map
    } else {
      flat_map.is_flat_copy(shown.audio_map, rows.audio_map)
    }
}

// Those tables keep the rules, for the sheets that were read.
claim before output.save(_, _) {
  last Cast.read(_) returned voices
    and last script.read(_, _, _, _) returned cues
    and last take_log.read(_, _) returned log
    and last Tables.of(_, _, _) returned rows
    and if Pickup.of never called {
      rules.are_kept(rows, cues, log, voices)
    } else {
      last Pickup.of(_, _, _) returned pickup and rules.are_kept(rows, cues, pickup.takes, voices)
    }
}

// An unreviewed take is never played if the log rejects its code and number.
claim before output.save(_, _) {
  last take_log.read(_, _) returned log
    and last Tables.of(_, _, _) returned rows
    and rules.plays_no_rejected_copy(rows, log)
}

// With --audio, the map and the lists' names agree with the log and with what was in the folder.
claim before output.save(_, _) {
  Pickup.of never called
    or (last script.read(_, _, _, _) returned cues
      and last take_log.read(_, _) returned log
      and last audio_folder.list(_) returned entries
      and last Pickup.of(_, _, _) returned pickup
      and last Tables.of(_, _, _) returned rows
      and pickup.is_of(cues, log, entries)
      and rules.plays_only_what_is_there(rows, entries)
      and rules.offers_only_new_names(rows, cues, log, entries))
}

// With --flat, no name in the map is also that of a take that mustn't be played for it.
claim before output.save(_, _) {
  flatten never called
    or (last take_log.read(_, _) returned log
      and last Tables.of(_, _, _) returned rows
      and if Pickup.of never called {
        flat_map.has_clear_names(rows.audio_map, log)
      } else {
        last Pickup.of(_, _, _) returned pickup
          and flat_map.has_clear_names(rows.audio_map, pickup.takes)
      })
}

// With --flat and --audio, a name in the map belongs only to usable takes of its clip, among all of
// the files that were in the folder.
claim before output.save(_, _) {
  flatten never called
    or Pickup.of never called
    or (last audio_folder.list(_) returned entries
      and last Pickup.of(_, _, _) returned pickup
      and last Tables.of(_, _, _) returned rows
      and flat_map.names_only_usable_files(rows.audio_map, pickup.takes, entries))
}

// The last reports never give way to ones that are made from more than 1,000,000 lines.
claim before output.save(_, _) {
  last script.read(_, _, _, _) returned cues and cues.size <= 1_000_000
}

// Each sheet is parsed from the whole of the file that was just read.
claim before Cast.read(text) { last io.read_text returned whole and whole == text }
claim before WordLists.read(text) { last io.read_text returned whole and whole == text }
claim before script.read(text, _, _, _) { last io.read_text returned whole and whole == text }
claim before take_log.read(text, _) { last io.read_text returned whole and whole == text }

claim never uses files except [files.read, output.save]

// Why a run stopped, with what to tell the user.
type Failure =
  | mistakes(List<Text>)  // in a sheet, or in the codes or names that come from the sheets
  | refused(Text)         // an input that can't be read, or an --out that mustn't be replaced
  | cant_save(Text)

fn read_input(file: cli.File, out: cli.File) -> Text {
  // A report can be a valid input, as the map is a valid script, and saving would then destroy it.
  if output.holds(out.path(), file.path()) {
    fail Failure.refused("{file.text()} is an input, so it can't be in --out")
  }

  io.read_text(file.path())
}

fn read_sheet<T: Owned>(
  file: cli.File,
  out: cli.File,
  parse: fn(Str) -> T fails sheets.Invalid,
) -> T {
  text = read_input(file, out) catch io.Error(e) { fail Failure.refused("{e.unquoted()}") }
  parse(text) catch invalid {
    fail Failure.mistakes(invalid.problems.map(problem => "{file.text()}: {problem}"))
  }
}

fn pick_up(audio: cli.File, script_file: cli.File, cues: [Cue], log: [Take]) -> Pickup {
  entries = audio_folder.list(audio.path()) catch e { fail Failure.refused("{e.unquoted()}") }
  Pickup.of(cues, log, entries) catch e {
    fail Failure.mistakes([
      "{script_file.text()}: \"{e.first_text}\" and \"{e.second_text}\" have the same code, so reword one",
    ])
  }
}

fn flatten(take map: Rows, takes: [Take], pickup: Pickup?) -> Rows {
  flat_map.check_names(map, takes, pickup?.entries else []) catch unclear {
    fail Failure.mistakes(unclear.problems.map(problem => "--flat: {problem}"))
  }

  flat_map.without_folders(map)
}

fn save(out: cli.File, files: [reports.Report]) {
  output.save(out.path(), files) catch e {
    fail match e {
      output.ForeignFile(file) if old_reports.is_nobodys_list(file.name, files) => Failure.refused(
        "won't replace {out.text()}: \"{file.name}\" isn't the list of anyone in the cast, so move or delete it first"
      )
      output.ForeignFile(file) => Failure.refused(
        "won't replace {out.text()}: \"{file.name}\" isn't a report or has been edited, so move it first"
      )
      io.Error(cause) => Failure.cant_save("{cause.unquoted()}")
      error.Error(cause) => Failure.cant_save("{out.text()}: {cause}")
    }
  }
}

fn run(options: Options) {
  claim before output.save(_, _) { (options.audio is none) == (Pickup.of never called) }
  claim before output.save(_, _) { options.flat == (flatten called) }

  out = options.out
  voices = read_sheet(options.cast, out, text => Cast.read(text))
  lists = if options.lists is some(file) {
    read_sheet(file, out, text => WordLists.read(text))
  } else {
    WordLists {}
  }

  cues = read_sheet(options.script, out, text => script.read(text, lists, voices))
  log = read_sheet(options.takes, out, text => take_log.read(text, options.audio is not none))
  pickup = if options.audio is some(audio) {
    some(pick_up(audio, options.script, cues, log))
  } else {
    none
  }

  takes = if pickup is some(picked) { picked.takes[..] } else { log[..] }

  var tables = Tables.of(matching.plan(cues, takes), voices.actors(), pickup)
  proof rules.tables_keep_them(tables, cues, takes, voices)
  proof rules.copies_stay_out(tables, cues, log, takes)
  proof if pickup is some(picked) { rules.names_are_new(tables, cues, log, picked) }
  summary = reports.summary(tables)
  if options.flat { tables.audio_map = flatten(tables.audio_map, takes, pickup) }

  save(out, reports.render(tables))
  for line in summary.lines() { Console.print(printf.replace_control_chars(line)) }
}

fn complain(exit_code: u8, messages: [Text]) -> u8 {
  for message in messages { io.print_error("{program}: {message}") }
  exit_code
}

fn main() -> u8 {
  options = cli.read<Options>(program) catch e { return cli.report(e) }
  run(options) catch failure {
    return match failure {
      :mistakes(problems) => complain(1, problems)
      :refused(message) => complain(2, [message])
      :cant_save(message) => complain(3, ["couldn't save the reports: {message}"])
    }
  }

  0
}
