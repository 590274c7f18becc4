// Decides which parts an upload's form may have. Anything that wouldn't be used is refused, since a
// misspelled `replaces` would otherwise count a ride twice.
import error
import multipart
import streams
import time { Date }
import server/http
import ./calendar

pub data UploadForm { day: Date, file: [u8], replaces: Str? }

// A form with several faults is told of the first, so the order of these lines decides which
// refusal is sent. NOTES.md gives that order. The file's own faults come after all of these.
pub fn read(request: http.Request, form: multipart.Form, body: http.Body) -> UploadForm {
  if has_parameter(request) or has_unknown_name(form) { fail unknown_part() }
  day = read_day(form)
  if form.files.size > 1 { fail error.bad_request("send one ride file at a time") }
  file = error.check_field("file", form.file("file")?.content[..], "is needed")

  // This comes after the file, so that a rider who forgot to choose one is told that it's needed.
  if has_empty_input(request, form, body) { fail unknown_part() }
  replaces = form.fields.get("replaces")  // `get` refuses a field that's repeated.
  UploadForm { day, file, replaces }
}

fn unknown_part() -> error.Error {
  error.bad_request(
    "an upload takes only the fields day, file and replaces, of which only file is a file, and no parameter in its address"
  )
}

fn has_parameter(request: http.Request) -> Bool {
  (_, query) = request.target().cut('?')
  not (query else "").is_empty()
}

fn has_unknown_name(form: multipart.Form) -> Bool {
  form.fields.all.any(((name, _)) => name != "day" and name != "replaces")
    or form.files.any(file => file.header.field_name != "file")
}

fn read_day(form: multipart.Form) -> Date {
  sent = form.fields.get("day") else ""
  day = error.check_field("day", Date.parse(sent), "has to be a date, such as 2027-03-01")
  calendar.check_day(day, Clock.now())
  day
}

// The library never reports a file input that was left empty, but it does count one toward
// `max_parts`. So this reads the body again, with room for just the parts that `form` has.
//
// The reader fails with 413 at any of its limits. But the others are all wide enough for a body
// that it has already read once, so here a 413 can only mean that there's another part.
fn has_empty_input(request: http.Request, form: multipart.Form, body: http.Body) -> Bool {
  var reader = multipart.form(request.header("content-type"), max_files: form.files.size)
  reader.max_parts = form.fields.all.size + form.files.size
  reader.max_total_field_bytes = body.bytes.size

  var at: Size = 0
  {
    while reader.next_file(() => streams.next_from(body.bytes, edit at)) is not none {}
  } catch error.Error { status: 413, .. } {
    return true
  }

  false
}
