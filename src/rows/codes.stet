// The code that both people show at the counter.
import codec
import sha256
import server/private_rows { Private }
import server/store

// This leaves out 0, 1, I, L and O, which are mistaken for each other.
const alphabet = "23456789ABCDEFGHJKMNPQRSTUVWXYZ"

// Six characters, as in "K7M-4QX".
pub data Code { text: Text }

pub fn Code.random() -> Code {
  var text = ""
  for position in 0..6 {
    if position == 3 { text.add("-") }
    text.push_char(Char(alphabet[Random.below(alphabet.size)]))
  }

  Code { text }
}

// What a code is looked up by, so that its case, dash and spaces don't matter. It's a hash because
// any module can read an index's keys, and a page's cursor would show one.
pub fn lookup_key(typed: Str) -> Text {
  codec.hex(sha256.sha256(typed.trim().replace("-", "").replace(" ", "").upper_ascii()))
}

expect lookup_key(" k7m 4qx\n") == lookup_key("K7M-4QX")
expect lookup_key("K7M-4QX") != lookup_key(each("K7M-4QY", "J7M-4QX", "K7M-4Q", "K7M-4QXX", ""))
expect not lookup_key("234-567").contains("234567")

pub data CodeIndexes { lookup: store.Index<Text> }

pub CodeIndexes is store.Indexes<Text, Private<Code>> {
  fn add_keys(edit self, _ask_id: Text, code: Private<Code>) {
    @lookup.add_unique(lookup_key(code.read_for_index(@lookup).text))
  }
}
