// What the end-to-end tests share. They run the real main on a simulated machine.
import csv
import server/scenarios { CommandResult, read_file, write_file }
import ../main
import ./headers

pub const command = "--script script --takes takes --cast cast --out plan"
pub const with_audio = command + " --audio audio"

pub const hello_and_goodbye = headers.script + "hi,Owl,en,,Hello!\nbye,Owl,en,,Goodbye!"

// The machine starts with sheets for `command`, in which Ann has recorded one of her two lines.
// The files `rewrite` and `recast` are a later script and a later cast.
pub fn with_tool(scene: fn()) {
  main.with_program(() => {
    write_file("script", headers.script + "hi,Owl,en,,Hello!\nbye,Owl,en,,Bye!")
    write_file("rewrite", headers.script + "hi,Owl,en,,Hi!")
    write_file("takes", headers.log + "1.wav,approved,Owl,en,,Hello")
    write_file("cast", headers.cast + "Owl,en,Ann")
    write_file("recast", headers.cast + "Owl,en,Bo")
    scene()
  })
}

pub fn sheet(header: Str, rows: [List<Text>]) -> Text {
  var text: Text = header
  for row in rows { csv.add_exact_row(edit text, row, ',') }
  text
}

// Puts a recording at each of these paths in the audio folder.
pub fn deliver(paths: [Str]) {
  for path in paths { write_file("audio/{path}", "RIFF") }
}

pub fn saved_report(name: Str) -> Text {
  read_file("plan/{name}") else panic("the run should have written this report")
}

// Returns a report's rows, without its header.
pub fn saved_rows(name: Str) -> List<List<Text>> { csv.rows(saved_report(name), ',')[1..] }

pub fn refusal(exit_code: u8, message: Str) -> CommandResult {
  CommandResult { exit_code, stderr: "still-to-record: {message}\n" }
}
