// What the operator says about a job.
import time
import ./piece { SizeLimit }
import ./sheet { Sheet }

pub type Title = Text
  where not it.is_blank() and it.char_count() <= 80, "Enter a title of up to 80 characters."

pub type Note = Text where it.char_count() <= 500, "Keep the note to 500 characters."
pub type RunLength = Int where it >= 1, "Enter how many sheets will be printed."

pub data Posting {
  title: Title,
  note: Note,
  run_length: RunLength,
  plates_on: time.Date,
  sheet: Sheet,
  size_limit: SizeLimit? = none,  // Unlike the sheet, this can change after someone has entered.
}
