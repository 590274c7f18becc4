// What a request's JSON has to meet, beyond what its type says.
import json
import server/http

// The library reads a Decimal even if it's in quotes, though it refuses a whole number that is.
pub fn check_is_number(body: http.Later<json.Doc>, field: Str) { _ = body.read().at(field).float() }
