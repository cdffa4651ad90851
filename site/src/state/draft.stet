// Events that have been pasted or opened, but not loaded yet. They outlast the dialog, so closing
// it by mistake loses nothing.
import json { Json }
import ../input/corrections { Correction, Corrections }
import ../input/event_log { read_log }
import ../input/format { Format, column_count, guess_format }
import ../input/sheet { split_rows }
import ../rules/visits { Event }

const max_file_megabytes = 50

// A file's text isn't put in the field, which would be slow for a large one.
pub data OpenedFile { name: Text, text: Text }
OpenedFile is Json

// The text as it was last loaded, with the format that it was read in.
pub data Snapshot { pasted: Text, file: OpenedFile?, format: Format }
pub Snapshot is Json { is_saved = true }

pub var pasted = ""
pub var file: OpenedFile? = none
pub var file_problem: Text? = none
pub var corrections = Corrections {}

pub live rows = split_rows(@file?.text else @pasted)
live first_row = @rows.first()?.cells else []
live guess = guess_format(@rows)

// The number of columns to choose from. A guessed one may be beyond those that the first rows have.
pub live columns = max(column_count(@rows), max(@guess.visitor, @guess.event_type else 0) + 1)

pub live format = @corrections.fitting(@first_row)?.format else @guess
pub live log = read_log(@rows, @format)
pub live name: Text = @file?.name else "Your events"

pub fn paste(text: Str) { (@pasted, @file, @file_problem) = (text, none, none) }
pub fn close_file() { @file = none }

pub fn correct(chosen: Format) {
  @corrections.latest = Correction { first_row: @first_row, format: chosen }
}

pub action open_file(chosen: File) {
  restart if running

  file_name = Files.name(chosen)
  if Files.size(chosen) > max_file_megabytes * 1_000_000 {
    @file_problem = "{file_name} is over {max_file_megabytes} MB. Export fewer days, and try again."
  } else if await Files.read_text(chosen) is some(text) {
    (@file, @file_problem) = (OpenedFile { name: file_name, text }, none)
  } else {
    @file_problem = "{file_name} isn't plain text. Save it as CSV in UTF-8, and try again."
  }
}

pub fn note_load() { @corrections.note_load(@first_row) }

pub fn snapshot() -> Snapshot { Snapshot { pasted: @pasted, file: @file, format: @format } }

pub fn restore_text(saved: Snapshot) { (@pasted, @file) = (saved.pasted, saved.file) }
pub fn restore_corrections(saved: Corrections) { @corrections = saved }

// The events in this format, whatever the corrections. A large text isn't read twice.
pub fn events_in(wanted: Format) -> List<Event> {
  if wanted == @format { @log.events } else { read_log(@rows, wanted).events }
}

// The correction that gives this format. The guess needs none, since it mustn't be applied to the
// next text that has the same columns.
pub fn correction_to(wanted: Format) -> Correction? {
  if wanted == @guess { none } else { Correction { first_row: @first_row, format: wanted } }
}
