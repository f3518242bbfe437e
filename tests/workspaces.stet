// The types of workspace that are tested, and how they're saved and loaded. This isn't a .tests
// file, so that the scripts in test/ can import it too.
import bytes { Anywhere, Bytes }
import json { Json }
import unseen { Workspace }

pub type TextWorkspace = Workspace<Text, Text, Text>
pub type IntWorkspace = Workspace<Int, Int, Int>

// Each of these saves a value, and returns what's loaded from that.
pub fn through_bytes<T: Bytes<Anywhere> + Owned>(value: T) -> T {
  bytes.try_decode<T>(bytes.encode(value)) else panic("what's saved as bytes reads back")
}

pub fn through_json<T: Json + Owned>(value: T) -> T {
  json.try_decode<T>(json.encode(value)) else panic("what's saved as JSON reads back")
}
