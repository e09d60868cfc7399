// The moments of a load that make a sound.
import ./rules/relay { Relay }

pub type Cue = taken(mason: Int) | laid | dropped | rang

// What happened after the tick `since`, up to the relay's own time.
pub fn cues(relay: Relay, since: Int) -> List<Cue> {
  var found = List<Cue>()
  for hold in relay.holds {
    if hold.from > since { found.push(:taken(hold.mason)) }
    if hold.mason == relay.scaffold.throwers() and since < hold.let_go <= relay.now {
      found.push(:laid)
    }
  }

  for pass in relay.passes {
    if pass.flight.tick() > since and pass.flight.outcome is :dropped(cause) {
      found.push(if cause == :struck_bell { :rang } else { :dropped })
    }
  }

  found
}
