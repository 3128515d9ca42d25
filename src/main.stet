// still-to-record --script FILE --takes FILE --cast FILE [--lists FILE] [--audio DIR] [--flat]
//   --out DIR
import cli
import error
import io
import printf
import ./audio_folder
import ./cast { Cast }
import ./clips { Cue, Take }
import ./flat_map
import ./matching
import ./old_reports
import ./output
import ./pickup { Pickup }
import ./reports
import ./rules
import ./script
import ./sheets
import ./tables { Rows, Tables }
import ./take_log
import ./word_lists { WordLists }

part main_claims

const program = "still-to-record"

// Matches a script with its recorded takes, and lists what each actor must record.
data Options {
  script: cli.File,  // CSV of line, character, language, delivery, text
  takes: cli.File,   // CSV of file, status, character, language, delivery, text
  cast: cli.File,    // CSV of character, language, actor
  lists: cli.File?,  // CSV of list, language, item, text, for templates
  audio: cli.File?,  // the folder that the log's paths start from, to look for the takes in
  flat: Bool,        // leave the folders out of the map, so that it has only each file's name
  out: cli.File,     // the folder for the reports, which replace an earlier run's
}

Options is cli.Cli { audio as "--audio DIR", out as "--out DIR" }

// Why a run stopped, with what to tell the user.
type Failure =
  | mistakes(List<Text>)  // in a sheet, or in the codes or names that come from the sheets
  | refused(Text)         // an input that can't be read, or an --out that mustn't be replaced
  | cant_save(Text)

fn read_input(file: cli.File, out: cli.File) -> Text {
  // A report can be a valid input, as the map is a valid script, and saving would then destroy it.
  if output.holds(out.path(), file.path()) {
    fail Failure.refused("{file.text()} is an input, so it can't be in --out")
  }

  io.read_text(file.path())
}

fn read_sheet<T: Owned>(
  file: cli.File,
  out: cli.File,
  parse: fn(Str) -> T fails sheets.Invalid,
) -> T {
  text = read_input(file, out) catch io.Error(e) { fail Failure.refused("{e.unquoted()}") }
  parse(text) catch invalid {
    fail Failure.mistakes(invalid.problems.map(problem => "{file.text()}: {problem}"))
  }
}

fn pick_up(audio: cli.File, script_file: cli.File, cues: [Cue], log: [Take]) -> Pickup {
  entries = audio_folder.list(audio.path()) catch e { fail Failure.refused("{e.unquoted()}") }
  Pickup.of(cues, log, entries) catch e {
    fail Failure.mistakes([
      "{script_file.text()}: \"{e.first_text}\" and \"{e.second_text}\" have the same code, so reword one",
    ])
  }
}

fn flatten(take map: Rows, takes: [Take], pickup: Pickup?) -> Rows {
  flat_map.check_names(map, takes, pickup?.entries else []) catch unclear {
    fail Failure.mistakes(unclear.problems.map(problem => "--flat: {problem}"))
  }

  flat_map.without_folders(map)
}

fn save(out: cli.File, files: [reports.Report]) {
  output.save(out.path(), files) catch e {
    fail match e {
      output.ForeignFile(file) if old_reports.is_nobodys_list(file.name, files) => Failure.refused(
        "won't replace {out.text()}: \"{file.name}\" isn't the list of anyone in the cast, so move or delete it first"
      )
      output.ForeignFile(file) => Failure.refused(
        "won't replace {out.text()}: \"{file.name}\" isn't a report or has been edited, so move it first"
      )
      io.Error(cause) => Failure.cant_save("{cause.unquoted()}")
      error.Error(cause) => Failure.cant_save("{out.text()}: {cause}")
    }
  }
}

fn run(options: Options) {
  out = options.out
  voices = read_sheet(options.cast, out, text => Cast.read(text))
  lists = if options.lists is some(file) {
    read_sheet(file, out, text => WordLists.read(text))
  } else {
    WordLists {}
  }

  cues = read_sheet(options.script, out, text => script.read(text, lists, voices))
  log = read_sheet(options.takes, out, text => take_log.read(text, options.audio is not none))
  pickup = if options.audio is some(audio) {
    some(pick_up(audio, options.script, cues, log))
  } else {
    none
  }

  takes = if pickup is some(picked) { picked.takes[..] } else { log[..] }

  var tables = Tables.of(matching.plan(cues, takes), voices.actors(), pickup)
  proof rules.tables_keep_them(tables, cues, takes, voices)
  proof rules.copies_stay_out(tables, cues, log, takes)
  proof if pickup is some(picked) { rules.names_are_new(tables, cues, log, picked) }
  summary = reports.summary(tables)
  if options.flat { tables.audio_map = flatten(tables.audio_map, takes, pickup) }

  save(out, reports.render(tables))
  for line in summary.lines() { Console.print(printf.replace_control_chars(line)) }
}

fn complain(exit_code: u8, messages: [Text]) -> u8 {
  for message in messages { io.print_error("{program}: {message}") }
  exit_code
}

fn main() -> u8 {
  options = cli.read<Options>(program) catch e { return cli.report(e) }
  run(options) catch failure {
    return match failure {
      :mistakes(problems) => complain(1, problems)
      :refused(message) => complain(2, [message])
      :cant_save(message) => complain(3, ["couldn't save the reports: {message}"])
    }
  }

  0
}

// The rest of this file says what holds of every run. src/main_claims.stet defines its terms.

// The folder is searched just with --audio, and the map's paths are cut just with --flat.
claim before output.save(_, _) { has_audio() == (Pickup.of called) }
claim before output.save(_, _) { is_flat() == (flatten called) }

claim before output.save(_, files) { are_rendered_from_the_tables(files) }
claim before output.save(_, _) { tables_keep_the_rules() }
claim before output.save(_, _) { map_has_no_rejected_copy() }

claim before output.save(_, _) {
  if has_audio() { tables_agree_with_the_folder() }
}

claim before output.save(_, _) {
  if is_flat() { names_are_clear_of_takes() }
}

claim before output.save(_, _) {
  if is_flat() and has_audio() { names_are_clear_of_files() }
}

// The last reports never give way to ones that are made from more than 1,000,000 lines.
claim before output.save(_, _) {
  last script.read(_, _, _, _) returned cues and cues.size <= 1_000_000
}

// Each sheet is parsed from the whole of the file that was just read.
claim before Cast.read(text) { last io.read_text returned whole and whole == text }
claim before WordLists.read(text) { last io.read_text returned whole and whole == text }
claim before script.read(text, _, _, _) { last io.read_text returned whole and whole == text }
claim before take_log.read(text, _) { last io.read_text returned whole and whole == text }

claim never uses files except [files.read, output.save]
