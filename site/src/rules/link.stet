// A link is the page's address, a # and a code. packing.stet turns a secret into bytes,
// spelling.stet turns those into the code, and address.stet finds the code again. This file puts
// them together.
import codec
import ./address { code_in, fragment_of, respelled_code_in }
import ./packing
import ./secret { Secret }
import ./spelling

// A walk's `code` has no ending, so it's the same whatever has stuck to the link.
pub type Destination = maker | walk(code: Text, secret: Secret) | damaged

pub fn destination_of(url: Str) -> Destination {
  fragment = fragment_of(url)
  code = code_in(fragment)
  if code.is_empty() { return :maker }
  secret = decode(fragment) else return :damaged
  if secret.problem() is not none { return :damaged }
  :walk(code.utf8_lossy(), secret.without_blank_names_or_words())
}

pub fn encode(secret: Secret) -> Text {
  claim decode(result) == some(secret)
  claim result.bytes.last() is some('a'..='z' | 'A'..='Z' | '0'..='9')

  spelling.code_of(packing.pack(secret))
}

// Ignores an ending, and returns none for a code that was cut short or altered on its way.
pub fn decode(fragment: [u8]) -> Secret? {
  if decode_exactly(respelled_code_in(fragment)) is some(secret) { return secret }
  decode_exactly(code_in(fragment))
}

fn decode_exactly(code: [u8]) -> Secret? { packing.unpack(try spelling.bytes_of(code)) }

// Whatever follows a code, it isn't called damaged. It opens the same garden, unless base64's own
// marks could be read as more of it.
pub proof fn endings_are_ignored(code: [u8], fragment: [u8]) {
  require fragment.starts_with(code)

  spec ending = fragment[code.size..]

  require every byte in code { byte is 'A'..='Z' | 'a'..='z' | '0'..='9' | '-' | '_' }
  require every byte in ending { byte is not 'A'..='Z' | 'a'..='z' | '0'..='9' | '-' | '_' }

  claim if decode(code) is not none { decode(fragment) is not none }
  claim decode(fragment) == decode(code)
    or ending.any(byte => byte is '+' | '/' | '=' | '\r' | '\n')
}

// Once only these marks were ignored. Each link that opened then still opens the same garden.
pub proof fn old_links_open_the_same_garden(fragment: Str) {
  spec code = fragment.trim_end_chars(ascii_set(".,;:!?)]>'\" "))
  claim if decode_exactly(code) is some(secret) { decode(fragment) == some(secret) }
}

// Links were first sent with no stopper. Nothing is ever taken off the end of one.
pub proof fn codes_without_a_stopper_are_read_whole(code: Str) {
  require codec.from_base64(code) is not none
  claim spelling.bytes_of(respelled_code_in(code)) == codec.from_base64(code)
}
