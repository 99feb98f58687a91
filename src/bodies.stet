// Reads request bodies. It's done by hand, since `json.decode` takes 1.0 for an integer, and stops
// at a bad field when the spec wants a later missing one reported.
import error
import json { Node }
import server/http
import ./refusals { Refusal }
import ./values { Id, max_slots }

// Parses a body that needs these fields, and `slot_fields` in each of its slots.
pub fn parse(body: http.Body, fields: [Str], slot_fields: [Str] = []) -> json.Doc {
  // What's in an unknown field doesn't matter, however deep or repetitive it is.
  options = json.Options { allow_duplicates: true, keep_deeper_raw: true, from_request: true }
  doc = json.parse_with(body.bytes, options) catch _ { fail Refusal.bad_json.error() }
  if doc.root().as_object() is none { fail Refusal.bad_json.error() }

  slots = doc.at("slots").as_list() else json.no_items
  if lacks_any(doc.root(), fields) or slots.any(slot => lacks_any(slot, slot_fields)) {
    fail Refusal.missing_field.error()
  }

  doc
}

// A value that isn't an object lacks nothing. It has the wrong type, which is reported later.
fn lacks_any(object: Node, fields: [Str]) -> Bool {
  object.as_object() is not none and fields.any(name => object.get(name) is none)
}

pub fn valid<T>(take value: T?) -> T { value else fail Refusal.bad_field.error() }

pub fn field(object: Node, name: Str) -> Node {
  times_sent = valid(object.as_object()).filter(member => member.name == name).size
  if times_sent != 1 { fail Refusal.bad_field.error() }
  object.at(name)
}

pub fn int(object: Node, name: Str) -> Int { valid(field(object, name).as_int()) }

pub fn text(object: Node, name: Str) -> Text {
  value = field(object, name)

  // Half a surrogate pair has no UTF-8, and would silently become U+FFFD.
  if json.has_lone_surrogate(value.json()) { fail Refusal.bad_field.error() }
  copy valid(value.as_text())
}

pub fn id(object: Node, name: Str) -> Id { valid(Id.of(text(object, name))) }

// Reads a body's `slots`, by name and in the order sent. `read_slot` is given each name and object.
pub fn slots<T: Owned>(body: Node, read_slot: fn(Id, Node) -> T fails error.Error) -> Map<Id, T> {
  var all = Map<Id, T>()
  for slot in valid(field(body, "slots").as_list()) {
    name = id(slot, "slot")
    if all.has(name) { fail Refusal.bad_field.error() }
    all[name] = read_slot(name, slot)
  }

  if not 1 <= all.size <= max_slots { fail Refusal.bad_field.error() }
  all
}
