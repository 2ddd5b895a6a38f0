// An error's own message is logged, so it can't hold text that people wrote, such as a team's name.
// This lets a refusal carry another message, which only the caller sees.
import error
import json
import server/http

pub fn with_message(take refusal: error.Error, take message: Text) -> error.Error {
  error.with_sentence(refusal, `{message}`, [("message", message)])
}

pub fn respond(request: http.Request, failure: error.Error) -> http.Response {
  if failure.sentence() is some((_, [("message", message)])) {
    body = json.object().put("error", message).put("code", failure.code)
    return http.json(failure.status, body.finish())
  }

  http.json_errors(request, failure)
}
