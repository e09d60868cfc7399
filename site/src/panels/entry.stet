// Reading the yard's number fields.
import browser

// Rounds what was typed, and stops it at the limits, which are never negative. The field is written
// here, since it would go on showing 40.00 when its value is 40.
pub fn settle(typed: F64, low: Int, high: Int, event: TextEvent) -> Int {
  whole = typed.round().to_int_clamped(low, high)
  if browser.event_of(event.handle)?.target?.as<HTMLInputElement>() is some(field) {
    field.value = "{whole}"
  }

  whole
}
