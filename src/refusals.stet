// Refusals that say what's wrong: a code and details for programs, and a sentence for people.
import error
import json { Json }
import server/http { Request, Response }
import ./calendar { Period, Time }
import ./route { Unworkable }

// Each `{name}` in the sentence stands for one of the details, which stay out of the log. One whose
// name begins with _ only fills in the sentence, and isn't among the reply's `details`.
pub fn refuse(
  status: u16,
  code: error.Sentence,
  sentence: Literal,
  details: [(Text, Text)] = [],
) -> error.Error {
  error.with_sentence(error.new(status, code: code), sentence, details)
}

data Body is Json { error: Text, message: Text, details: Map<Text, Text> }

pub fn respond(request: Request, failure: error.Error) -> Response {
  (sentence, details) = failure.sentence() else return http.coded_errors(request, failure)
  var message = copy sentence
  for (name, value) in details { message = message.replace("\{{name}}", value) }

  listed = details.filter(((name, _)) => not name.starts_with("_"))
  body = Body { error: failure.client_code(), message, details: Map.of_pairs(listed) }
  http.json(failure.status, json.encode(body))
}

pub fn unworkable(problem: Unworkable, period: Period) -> error.Error {
  aircraft: (Text, Text) = ("aircraft", problem.tail)
  match problem.fault {
    :misses(:wrong_airport(flight, airport)) => refuse(
      422,
      "wrong_airport",
      `{aircraft} would be at {airport}, where {flight} doesn't depart from.`,
      [aircraft, ("flight", flight), ("airport", airport)],
    )
    :misses(:too_soon(flight, minutes)) => refuse(
      422,
      "too_soon",
      `{aircraft} would be ready for {flight} {minutes} min too late.`,
      [aircraft, ("flight", flight), ("minutes", "{minutes}")],
    )
    :overdue(night) => refuse(
      422,
      "maintenance_overdue",
      `{aircraft} needs maintenance by the night that begins at {night}.`,
      [aircraft, ("night", "{Time { minute: period.night(night).from }}")],
    )
    :breaks(:airport_barred(flight, airport)) => refuse(
      422,
      "airport_barred",
      `{aircraft} can't fly {flight}, since its type is barred from {airport}.`,
      [aircraft, ("flight", flight), ("airport", airport)],
    )
    :breaks(:out_of_range(flight)) => refuse(
      422,
      "out_of_range",
      `{flight} is longer than the type of {aircraft} may fly.`,
      [aircraft, ("flight", flight)],
    )
    :breaks(:type_not_allowed(flight)) => refuse(
      422,
      "type_not_allowed",
      `{flight} doesn't allow the type of {aircraft}.`,
      [aircraft, ("flight", flight)],
    )
    :breaks(:wrong_end(airport)) => refuse(
      422,
      "wrong_end",
      `{aircraft} would end at {airport}, which isn't its ends_at.`,
      [aircraft, ("airport", airport)],
    )
    :breaks(:ends_late) =>
      refuse(422, "ends_late", `{aircraft} would end after its ends_by.`, [aircraft])
  }
}
