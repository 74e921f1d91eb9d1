// Where an aircraft is between its flights.
import ./calendar { Span }
import ./fleet { Aircraft, Flight }

pub data Stay { airport: Str, span: Span }

// Later than any Time, so the last stay never ends.
const never_leaves = 1 << 40

// The stay before the flight at `index`, or after the last flight if `index` is `flights.size`.
pub fn stay_before(aircraft: Aircraft, flights: [Flight], index: Int) -> Stay {
  require 0 <= index <= flights.size

  until = if index < flights.size { flights[index].departs.minute } else { never_leaves }
  if index == 0 {
    return Stay { airport: aircraft.starts_at, span: Span { from: aircraft.ready.minute, until } }
  }

  inbound = flights[index - 1]
  Stay { airport: inbound.to, span: Span { from: inbound.arrives.minute, until } }
}
