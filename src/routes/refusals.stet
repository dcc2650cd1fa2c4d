// The reply to every request that fails. It can quote the request, as it does the name of an
// unknown field, so it's defanged too.
import error
import json { Json }
import server/http { Request, Response }
import /src/defang { defang, Defanged }

data Refusal<Wording> { error: Wording, message: Wording, field: Wording? }
Refusal<Wording: Json> is Json

pub fn respond(request: Request, failure: error.Error) -> Response {
  usual = http.coded_errors(request, failure)
  body = usual.bytes() else panic("a refusal has a body")
  worded = json.try_decode<Refusal<Text>>(body.utf8_lossy()) else panic("a refusal is JSON")
  shown = Refusal<Defanged> {
    error: defang(worded.error),
    message: defang(worded.message),
    field: worded.field.map(field => defang(field)),
  }

  http.json(usual.status, json.encode(shown))
}
