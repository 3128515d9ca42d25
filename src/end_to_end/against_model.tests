// Compares whole runs with the model in src/model.tests, on generated inputs.
import server/scenarios { CommandResult, read_file, run_command, write_file }
import ../model { Model }
import ../test_helpers/headers
import ../test_helpers/runs { command, saved_rows, sheet, with_audio, with_tool }

// Checks every report and the summary, and that no recording was changed.
fn compare_with(expected: Model) {
  write_file("script", sheet(headers.script, expected.script_rows()))
  write_file("takes", sheet(headers.log, expected.log_rows()))
  write_file("cast", model.cast_sheet)
  write_file("lists", model.lists_sheet)
  for (path, contents) in expected.audio_files() { write_file("audio/{path}", contents) }
  options = if expected.has_audio { with_audio } else { command }
  flag = if expected.is_flat { " --flat" } else { "" }
  finished = run_command("{options} --lists lists{flag}")
  if expected.could_play_wrong_file() {
    expect finished.exit_code == 1 and finished.stdout == ""
    expect finished.stderr.ends_with("have the same name, so rename one\n")
    expect read_file("plan/audio-map.csv") is none
    return
  }

  expect finished == CommandResult { stdout: expected.summary() }
  expect saved_rows("audio-map.csv") == expected.map_rows()
  expect saved_rows("unused-takes.csv") == expected.unused_rows()
  for actor in model.actors {
    expect saved_rows("record-{actor.lower_ascii()}.csv") == expected.list_rows(actor)
  }

  if expected.has_audio {
    expect saved_rows("new-takes.csv") == expected.new_rows()
    expect saved_rows("unknown-files.csv") == expected.unknown_rows()
  }

  for (path, contents) in expected.audio_files() { expect read_file("audio/{path}") == contents }
}

test "a plain run matches the model" (expected: Model) with scenarios {
  with_tool(() => compare_with(Model { ..expected, has_audio: false, is_flat: false }))
}

test "a run with --audio matches the model" (expected: Model) with scenarios {
  with_tool(() => compare_with(Model { ..expected, has_audio: true, is_flat: false }))
}

test "a run with --flat matches the model" (expected: Model) with scenarios {
  with_tool(() => compare_with(Model { ..expected, namesakes: [], is_flat: true }))
}

test "a run with --flat matches the model when the folder has namesakes" (expected: Model)
    with scenarios {
  with_tool(() => compare_with(Model {
    ..expected.with_a_fitting_take(),
    has_audio: true,
    is_flat: true,
  }))
}

test "--flat is refused just when the model's app could play a wrong file" (expected: Model)
    with scenarios {
  with_tool(() => compare_with(Model { ..expected.with_one_name(), namesakes: [], is_flat: true }))
}

test "a run matches the model when the log has copies of a take" (expected: Model) with scenarios {
  with_tool(() => compare_with(expected.with_one_code()))
}

test "a run matches the model on every kind of line in every voice" with scenarios {
  with_tool(() => compare_with(Model { ..model.every_line(), has_audio: each(false, true) }))
}
