// Why a call is refused, and how the caller is told.
import error
import json
import server/http { Request, Response }

// A refusal's name is the word in the error's body.
pub table Refusal | status: u16 {
  unauthorized    | 401
  no_route        | 404
  forbidden       | 403
  too_large       | 413
  bad_json        | 400
  missing_field   | 400
  bad_field       | 400
  not_found       | 404
  exists          | 409
  bad_seq         | 409
  seal_used       | 409
  wrong_state     | 409
  already_counted | 409
  unknown_driver  | 422
  slot_mismatch   | 422
  bad_meter       | 422
  bad_stock       | 422
  bag_closed      | 409
  limit           | 409
}

pub fn Refusal.error(self) -> error.Error { error.new(@status, code: "{self}") }

// Runs `f`, and turns its refusal into the failure that the server library takes.
pub inline fn as_error<R>(f: fn() -> R fails Refusal | error.Error) -> R fails error.Error {
  f() catch Refusal(refusal) { fail refusal.error() }
}

// Answers every failure, including the server library's own.
pub fn respond(_request: Request, failure: error.Error) -> Response {
  (status, word) = if refusal_for(failure) is some(refusal) {
    (refusal.status, refusal.name)
  } else {
    (failure.status, unlisted_word(failure.status))
  }

  http.json(status, json.object().put("error", word).finish())
}

fn refusal_for(failure: error.Error) -> Refusal? {
  if Refusal.from_name(failure.client_code()) is some(ours) { return ours }
  match try http.refusal_of(failure) {
    :not_signed_in => :unauthorized
    :no_route | :wrong_method | :bad_path => :no_route
    :too_large => :too_large
    :bad_input => :bad_field
    :bad_param => :not_found
    else => none
  }
}

// The word for a failure that the spec doesn't list, such as a full disk or broken HTTP.
table unlisted_word(status: u16) -> Str {
  400..=499 => "bad_request"
  503       => "unavailable"
  507       => "storage_full"
  else      => "internal"
}
