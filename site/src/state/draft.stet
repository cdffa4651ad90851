// Events that have been pasted or opened, but not loaded yet. They outlast the dialog, so closing
// it by mistake loses nothing.
import json { Json }
import ../input/event_log { read_log }
import ../input/format { Format, column_count, guess_format }
import ../input/sheet { split_rows }
import ./dataset
import ./explorer
import ./purchase_pages

const max_file_megabytes = 50

// A file's text isn't put in the field, which would be slow for a large one.
pub data OpenedFile { name: Text, text: Text }
OpenedFile is Json

pub data Snapshot { pasted: Text, file: OpenedFile?, format: Format }
pub Snapshot is Json { is_saved = true }

// A choice of columns only holds for text that begins with the row that it was made for.
data Correction { first_row: List<Text>, format: Format }
Correction is Json

// `loaded` is kept apart, so that trying some other text can't change how the loaded events read.
pub data Corrections { latest: Correction? = none, loaded: Correction? = none }
pub Corrections is Json

pub var pasted = ""
pub var file: OpenedFile? = none
pub var file_problem: Text? = none
pub var corrections = Corrections {}

pub live rows = split_rows(@file?.text else @pasted)
live first_row = @rows.first()?.cells else []
live guess = guess_format(@rows)

// The number of columns to choose from. A guessed one may be beyond those that the first rows have.
pub live columns = max(column_count(@rows), max(@guess.visitor, @guess.event_type else 0) + 1)

live correction = fitting(@corrections.latest) else fitting(@corrections.loaded)
pub live format = @correction?.format else @guess
pub live log = read_log(@rows, @format)

fn fitting(made: Correction?) -> Correction? {
  if made?.first_row == @first_row { made } else { none }
}

pub fn paste(text: Str) { (@pasted, @file, @file_problem) = (text, none, none) }
pub fn close_file() { @file = none }

pub fn correct(chosen: Format) {
  @corrections.latest = Correction { first_row: @first_row, format: chosen }
}

pub action open_file(chosen: File) {
  restart if running

  name = Files.name(chosen)
  if Files.size(chosen) > max_file_megabytes * 1_000_000 {
    @file_problem = "{name} is over {max_file_megabytes} MB. Export fewer days, and try again."
  } else if await Files.read_text(chosen) is some(text) {
    (@file, @file_problem) = (OpenedFile { name, text }, none)
  } else {
    @file_problem = "{name} isn't plain text. Save it as CSV in UTF-8, and try again."
  }
}

pub fn load() {
  @corrections.loaded = @correction else @corrections.latest
  dataset.load(:own(@file?.name else "Your events"), @log.events)
  purchase_pages.adapt_to_dataset()
  explorer.adapt_to_dataset()
}

pub fn snapshot() -> Snapshot { Snapshot { pasted: @pasted, file: @file, format: @format } }

pub fn restore(saved: Snapshot) {
  (@pasted, @file) = (saved.pasted, saved.file)

  // A mere guess mustn't be applied to the next text that has the same columns.
  if saved.format != @format { correct(saved.format) }
}

pub fn restore_corrections(saved: Corrections) { @corrections = saved }

// Drops any correction that's been made since events were last loaded.
pub fn revert_corrections() { @corrections.latest = none }
