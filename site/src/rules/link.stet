// The data in a challenge's link. It's in base 64, so the maker's plan can't be read at a glance.
import codec
import json
import ./record { Design, Record }

pub table Refusal | reason: Str {
  unreadable      | "That challenge's link can't be read. It may have been cut short."
  off_limits      | "That challenge breaks one of the yard's limits."
  unproven        | "That challenge's own plan doesn't lay all twenty."
}

pub fn link_data(record: Record) -> Text { codec.base64_url(json.encode(record.design)) }

// Anyone can write a link, so its plan is played here, and that alone sets the mortar's time.
pub fn read_link(data: Str) -> Record {
  bytes = codec.from_base64_exact(data, codec.base64_url_safe) else fail Refusal.unreadable
  text = bytes.utf8() else fail Refusal.unreadable
  if json.parse_object(text) is none { fail Refusal.unreadable }
  design = json.try_decode<Design>(text) else fail Refusal.off_limits
  Record.of(design) else fail Refusal.unproven
}
