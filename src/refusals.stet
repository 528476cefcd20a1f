// Tells someone which mount is in the way of their change. The database would refuse these changes
// anyway, but can't say that.
import error { Sentence }
import json
import server/http
import server/row_ids { Id }
import ./access { Mounts }

// What a refused change was to.
pub table RecordKind | code: Sentence {
  order              | "order_in_use"
  machine            | "machine_in_use"
  cutter             | "cutter_in_use"
  wheel              | "wheel_in_use"
}

const in_the_way_sentence: Literal =
  `That {kind} is in use. The toolroom has to take mount {mount} off {machine} first.`

// An error's own message is logged, and can't have text that someone typed. So this one has a
// sentence for `respond` to fill in. The name is last, so that nothing in it is replaced.
pub fn in_the_way(kind: RecordKind, mount: Id<Mounts>, machine_name: Str) -> error.Error {
  error.with_sentence(
    error.conflict("A mount is in the way.", code: kind.code),
    in_the_way_sentence,
    [("kind", kind.name), ("mount", "{mount}"), ("machine", machine_name)],
  )
}

// Makes the response for every failure. Any but `in_the_way` gets the library's.
pub fn respond(request: http.Request, e: error.Error) -> http.Response {
  if e.sentence() is some((sentence, values)) and sentence == in_the_way_sentence {
    var message = copy sentence
    for (name, value) in values { message = message.replace("\{{name}}", value) }
    body = json.object().put("error", message).put("code", e.client_code())
    return http.json(e.status, body.finish())
  }

  http.json_errors(request, e)
}
