// Refusals that quote a member's own text, which is sent to them but kept out of the log.
import error { Error }
import json
import server/http { Request, Response }

// `name` takes the place of `{name}` in the sentence.
pub fn naming(take failure: Error, sentence: Literal, name: Str) -> Error {
  error.with_sentence(failure, sentence, [("name", name)])
}

pub fn message(failure: Error) -> Text { quoting_message(failure) else failure.public_message() }

pub fn as_json(request: Request, failure: Error) -> Response {
  text = quoting_message(failure) else return http.coded_errors(request, failure)
  body = json.object().put("error", failure.client_code()).put("message", text)
  http.json(failure.status, body.finish())
}

fn quoting_message(failure: Error) -> Text? {
  some((sentence, [("name", name)])) = failure.sentence() else return none
  sentence.replace(`{name}`, name)
}
