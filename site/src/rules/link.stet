// The data in a challenge's link. It's in base 64, so the maker's plan can't be read at a glance.
import codec
import format
import json { Json }
import ./challenge { Challenge, MortarSeconds }
import ./record { Design, Record }

pub table Refusal | reason: Str {
  unreadable      | "That challenge's link can't be read. It may have been cut short."
  off_limits      | "That challenge breaks one of the yard's limits."
  unproven        | "That challenge's own plan doesn't lay all twenty."
  too_early       | "That challenge's mortar sets before its own plan can finish."
}

// With no time chosen, this is written just as its design is.
data Sent { design: format.Flat<Design>, mortar_seconds: MortarSeconds? = none }
Sent is Json { null_is_none = false }

pub fn link_data(challenge: Challenge) -> Text {
  sent = Sent { design: format.Flat(challenge.design()), mortar_seconds: challenge.mortar_seconds }
  codec.base64_url(json.encode(sent))
}

// Anyone can write a link, so its plan is played here, to see that it lays twenty in time.
pub fn read_link(data: Str) -> Challenge {
  bytes = codec.from_base64_exact(data, codec.base64_url_safe) else fail Refusal.unreadable
  text = bytes.utf8() else fail Refusal.unreadable
  if json.parse_object(text) is none { fail Refusal.unreadable }
  sent = json.try_decode<Sent>(text) else fail Refusal.off_limits
  record = Record.of(sent.design.value) else fail Refusal.unproven
  Challenge.of(record, sent.mortar_seconds) else fail Refusal.too_early
}
