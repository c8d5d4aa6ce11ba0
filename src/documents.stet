// What the two uploaded files, the recipe and the valve map, have in common.
import json { Json }

// Names are compared exactly, so "v1" isn't "V1".
pub type Name = Text where 1 <= it.size <= 200

// A file that can't be reviewed. The message is for the engineer who sent it, and may quote it.
pub data Malformed { message: Text }

// An unknown or repeated field is refused, since skipping a misspelled "open" would hide a valve
// from the review that an operator would still open.
pub fn decode<T: Json + Owned>(file: [u8]) -> T {
  json.decode_strict<T>(file) catch e { fail Malformed { message: e.public_message() } }
}
