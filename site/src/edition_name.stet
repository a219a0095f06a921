import locale
import time

// Every screen names an edition by this, so that nobody takes a sample for the real paper.
pub fn edition_name(date: time.Date, is_sample: Bool) -> Text {
  "{locale.date(date, :full)}{if is_sample { " (sample, not for print)" } else { "" }}"
}
