// Notices history files that are named in the wrong order, as when a shell puts h10 before h2.
import time
import ./lines { Mistake }

// A file, and the date of its earliest transmittal.
data Start { file: Text, date: time.Date }

// A file that's wholly dated before any of the files so far is before the one that starts latest.
pub type FileOrder { latest_start: Start? = none }

pub fn FileOrder.new() -> FileOrder { FileOrder {} }

// Call this for each file in turn, with the dates of its transmittals.
pub fn FileOrder.add(edit self, file: Str, dates: [time.Date]) {
  earliest = dates.min() else return
  if @latest_start is some(ahead) {
    if dates.all(date => date < ahead.date) {
      fail Mistake {
        message: "its transmittals are all dated before those in {ahead.file}, "
          + "which is named ahead of it",
      }
    }

    if earliest <= ahead.date { return }
  }

  @latest_start = Start { file, date: earliest }
}
