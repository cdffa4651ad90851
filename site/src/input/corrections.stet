// What someone has put right in the guess at the format, and which text each correction is for.
import json { Json }
import ./format { Format }

// A correction only holds for text that begins with the row that it was made for.
pub data Correction { first_row: List<Text>, format: Format }
pub Correction is Json

// Two are kept, so that trying some other text can't change how the loaded events read.
pub data Corrections { latest: Correction? = none, at_last_load: Correction? = none }
pub Corrections is Json { at_last_load as "loaded" }

pub fn Corrections.fitting(self, first_row: [Text]) -> Correction? {
  if @latest?.first_row == first_row { return @latest }
  if @at_last_load?.first_row == first_row { @at_last_load } else { none }
}

// Notes that text with this first row has been loaded. If it needed no correction, the latest is
// kept instead, though that's for other text and may never have been loaded. It was made before
// this load, so `as_of_last_load` mustn't lose it.
pub fn Corrections.note_load(edit self, first_row: [Text]) {
  @at_last_load = @fitting(first_row) else @latest
}

// Leaves out any correction that's been made since events were last loaded.
pub fn Corrections.as_of_last_load(self) -> Corrections {
  Corrections { at_last_load: @at_last_load }
}
