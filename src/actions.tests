// The JSON of what a choreographer can ask for, as PROTOCOL.md gives it.
import ./pace { Percent, Rise }

pub fn play(track: Str, from: Int, to: Int, loops: Bool = false) -> Text {
  """
    \{"do": "play", "track": "{track}", "loops": {loops},
     "from": \{"eight": {from}}, "to": \{"eight": {to}}}
    """
}

// Adds fields, such as `"speed": 80`, to an action.
pub fn adding(fields: Str, action: Str) -> Text { "\{{fields}, {action.trim_prefix("\{")}" }

pub fn hurried(action: Str, hurry: Bool = true) -> Text {
  if hurry { adding(`"hurry": true`, action) } else { action }
}

// A pace for a test to draw. It builds from the lower speed to the higher, if the call loops.
pub data Practice { speeds: (Percent, Percent), by: Rise }

pub fn paced(practice: Practice?, call: Str) -> Text {
  Practice { speeds: (one, other), by } = practice else return call
  if one == other or call.contains(`"loops": false`) { return adding("\"speed\": {one}", call) }
  build = "\{\"by\": {by}, \"to\": {max(one, other)}}"
  adding("\"speed\": {min(one, other)}, \"build\": {build}", call)
}

pub const pause = `{"do": "pause"}`
pub const resume = `{"do": "resume"}`

pub fn excuse(name: Str) -> Text { "\{\"do\": \"excuse\", \"name\": \"{name}\"}" }

// `require` is a reserved word.
pub fn insist_on(name: Str) -> Text { "\{\"do\": \"require\", \"name\": \"{name}\"}" }
