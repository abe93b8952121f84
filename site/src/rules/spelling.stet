// Spells bytes as a code, and reads them back. A code is URL-safe base64 with no padding, followed
// by `stopper` if it would otherwise end in a - or a _.
import codec

// A chat app may drop a - or _ from the end of a link, so this follows one. Those only end a whole
// group of four, and no base64 is one longer than that, so it can't be taken for data.
const stopper = "0"

pub fn is_in_codes(byte: u8) -> Bool { byte is 'A'..='Z' | 'a'..='z' | '0'..='9' | '-' | '_' }

// A code that has been respelled in ordinary base64 can be read too.
pub fn is_in_any_base64(byte: u8) -> Bool {
  is_in_codes(byte) or byte is '+' | '/' | '=' | '\r' | '\n'
}

fn needs_stopper(code: [u8]) -> Bool { code.last() is some('-' | '_') }

pub fn code_of(bytes: [u8]) -> Text {
  claim result.bytes.all(is_in_codes), bytes_of(result) == some(bytes)

  base64 = codec.base64_url(bytes)
  if not needs_stopper(base64) { return base64 }
  code = base64 + stopper
  prove code.size % 4 == 1
  proof one_over_is_not_base64(code)
  prove codec.from_base64(code) is none
  code
}

proof fn one_over_is_not_base64(code: [u8]) {
  require code.size % 4 == 1, every byte in code { byte is not '\r' | '\n' | '=' }
  claim not codec.is_base64(code)
}

pub fn bytes_of(code: [u8]) -> List<u8>? {
  if codec.from_base64(code) is some(bytes) { return bytes }
  base64 = try code.strip_suffix(stopper)
  if needs_stopper(base64) { codec.from_base64(base64) } else { none }
}
