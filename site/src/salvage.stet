// Reads what the browser has kept one entry at a time, so that a damaged one costs no other.
import json { Json }

// Reads a log whose entries are in the object `field`. If that fails, it starts from `empty`, and
// `keep` adds what it can of each entry, given its name and its JSON.
pub fn read_log<Log: Json + Owned>(
  text: Str,
  field: Str,
  take empty: Log,
  keep: fn(edit Log, Str, Str),
) -> Log? {
  if json.try_decode<Log>(text) is some(whole) { return whole }
  var log = empty
  for name, value in members(try members(text).get(field)) { keep(edit log, name, value) }
  log
}

// The members of a JSON object, each still as JSON. There are none if the text is anything else.
pub fn members(text: Str) -> Map<Text, Text> {
  options = json.Options { allow_duplicates: true, keep_deeper_raw: true }
  var found = Map<Text, Text>()
  document = json.parse_with(text, options) catch _ { return found }
  for member in document.root().as_object() else json.no_members {
    found[member.name] = member.value.json()
  }

  found
}

expect members(`{"a":1.5,"b":{"c":[]}}`).values() == ["1.5", `{"c":[]}`]
expect members(each("soup", "", "7", "null", "[1]")).size == 0

test "no value that JSON allows costs its neighbors" {
  deep = "[".repeat(500) + "]".repeat(500)
  value =
    each("null", "1e999", "99999999999999999999", `"\ud800"`, `{"x":1,"x":2}`, `0,"b":0`, deep)
  found = members("\{\"a\":1,\"b\":{value},\"c\":3}")
  expect found.get("a") == "1" and found.get("c") == "3"
}
