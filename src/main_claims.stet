// Defines the terms for the claims at the end of src/main.stet. Each asks about the calls that a
// run has made by the time it saves. The rules themselves are in src/rules.stet and
// src/flat_map.stet.
part of main

spec fn has_audio() -> Bool {
  last cli.read<Options>(_, _, _, _, _) returned options and options.audio is not none
}

spec fn is_flat() -> Bool {
  last cli.read<Options>(_, _, _, _, _) returned options and options.flat
}

// The files were rendered from the tables that were made, and only the map's paths may differ.
spec fn are_rendered_from_the_tables(files: [reports.Report]) -> Bool {
  last Tables.of(_, _, _) returned rows
    and last reports.render(shown) returned rendered
    and rendered == files
    and identical(shown, Tables { ..rows, audio_map: shown.audio_map })
    and if is_flat() {
      flat_map.is_flat_copy(shown.audio_map, rows.audio_map)
    } else {
      shown.audio_map == rows.audio_map
    }
}

// Those tables keep the rules, for the sheets that were read.
spec fn tables_keep_the_rules() -> Bool {
  last Cast.read(_) returned voices
    and last script.read(_, _, _, _) returned cues
    and last take_log.read(_, _) returned log
    and last Tables.of(_, _, _) returned rows
    and if has_audio() {
      last Pickup.of(_, _, _) returned pickup and rules.are_kept(rows, cues, pickup.takes, voices)
    } else {
      rules.are_kept(rows, cues, log, voices)
    }
}

// An unreviewed take is never played if the log rejects its code and number.
spec fn map_has_no_rejected_copy() -> Bool {
  last take_log.read(_, _) returned log
    and last Tables.of(_, _, _) returned rows
    and rules.plays_no_rejected_copy(rows, log)
}

// The map and the lists' names agree with the log and with what was in the folder.
spec fn tables_agree_with_the_folder() -> Bool {
  last script.read(_, _, _, _) returned cues
    and last take_log.read(_, _) returned log
    and last audio_folder.list(_) returned entries
    and last Pickup.of(_, _, _) returned pickup
    and last Tables.of(_, _, _) returned rows
    and pickup.is_of(cues, log, entries)
    and rules.plays_only_what_is_there(rows, entries)
    and rules.offers_only_new_names(rows, cues, log, entries)
}

// No name in the map is also that of a take that mustn't be played for it.
spec fn names_are_clear_of_takes() -> Bool {
  last take_log.read(_, _) returned log
    and last Tables.of(_, _, _) returned rows
    and if has_audio() {
      last Pickup.of(_, _, _) returned pickup
        and flat_map.has_clear_names(rows.audio_map, pickup.takes)
    } else {
      flat_map.has_clear_names(rows.audio_map, log)
    }
}

// A name in the map belongs only to usable takes of its clip, among all of the files that were in
// the folder.
spec fn names_are_clear_of_files() -> Bool {
  last audio_folder.list(_) returned entries
    and last Pickup.of(_, _, _) returned pickup
    and last Tables.of(_, _, _) returned rows
    and flat_map.names_only_usable_files(rows.audio_map, pickup.takes, entries)
}
