// Writes a secret as the code that follows the # in a link, and reads it back.
//
// A code is URL-safe base64 of these bytes: a version, the seed, the clues, `clues_end`, the
// message and a checksum. Each clue is its strokes and then `clue_end`, and each stroke is its
// paper, its dots' x's, their y's and then `stroke_end`.
//
// If there are any names or words, these come before that: `worded_version`, the two names and each
// clue's words with `text_end` after each, and `texts_end`.
import codec
import crc
import ./secret { Clue, Dot, Drawing, Paper, Secret, Stroke, pad_size }

// Links that have been sent rely on `garden.grow` too. If that changes, so must these.
const version: u8 = 1
const worded_version: u8 = 2

const stroke_end: u8 = 253
const clue_end: u8 = 254
const clues_end: u8 = 255

// UTF-8 never uses these bytes, so they can end a text of any length, as a draft's may be.
const text_end: u8 = 254
const texts_end: u8 = 255

// A chat app may drop a - or _ from the end of a link, so this follows one. Those only end a whole
// group of four, and no base64 is one longer than that, so it can't be taken for data.
const stopper = "0"

pub fn encode(secret: Secret) -> Text {
  claim decode(result) == some(secret)
  claim result.bytes.last() is some('a'..='z' | 'A'..='Z' | '0'..='9')

  code_of(sealed(secret_bytes(secret)))
}

// Returns none for a code that was cut short or altered on its way.
pub fn decode(fragment: [u8]) -> Secret? {
  // A code that has been respelled in ordinary base64 opens too, and may end in a + or a /.
  if read_code(up_to_last(fragment, is_in_any_base64)) is some(secret) { return secret }
  read_code(code_in(fragment))
}

// What follows the #. One bad percent escape, as in "”%", doesn't stop the others being decoded.
pub fn fragment_of(address: Str) -> List<u8> {
  (address.cut('#').1 else "").percent_decode_lenient()
}

// A link that's in a sentence may be followed by anything that a code doesn't hold.
pub fn code_in(fragment: [u8]) -> [u8] { up_to_last(fragment, is_in_codes) }

fn is_in_codes(byte: u8) -> Bool { byte is 'A'..='Z' | 'a'..='z' | '0'..='9' | '-' | '_' }

fn is_in_any_base64(byte: u8) -> Bool { is_in_codes(byte) or byte is '+' | '/' | '=' | '\r' | '\n' }

fn up_to_last(bytes: [u8], is_kept: fn(u8) -> Bool) -> [u8] {
  bytes[..1 + (bytes.find_last_where(is_kept) else -1)]
}

fn read_code(code: [u8]) -> Secret? {
  bytes = try bytes_of(code)
  read_secret(try unsealed(bytes))
}

// Whatever follows a code, it isn't called damaged. It opens the same garden, unless base64's own
// marks could be read as more of it.
pub proof fn endings_are_ignored(code: [u8], fragment: [u8]) {
  require fragment.starts_with(code)

  spec ending = fragment[code.size..]

  require every byte in code { byte is 'A'..='Z' | 'a'..='z' | '0'..='9' | '-' | '_' }
  require every byte in ending { byte is not 'A'..='Z' | 'a'..='z' | '0'..='9' | '-' | '_' }

  claim if decode(code) is not none { decode(fragment) is not none }
  claim decode(fragment) == decode(code)
    or ending.any(byte => byte is '+' | '/' | '=' | '\r' | '\n')
}

// Once only these marks were ignored. Each link that opened then still opens the same garden.
pub proof fn old_links_open_the_same_garden(fragment: Str) {
  spec code = fragment.trim_end_chars(ascii_set(".,;:!?)]>'\" "))
  claim if read_code(code) is some(secret) { decode(fragment) == some(secret) }
}

fn needs_stopper(code: [u8]) -> Bool { code.last() is some('-' | '_') }

fn code_of(bytes: [u8]) -> Text {
  claim result.bytes.all(is_in_codes), bytes_of(result) == some(bytes)

  bare = codec.base64_url(bytes)
  if not needs_stopper(bare) { return bare }
  code = bare + stopper
  prove code.size % 4 == 1
  proof one_over_is_not_base64(code)
  prove codec.from_base64(code) is none
  code
}

proof fn one_over_is_not_base64(code: [u8]) {
  require code.size % 4 == 1, every byte in code { byte is not '\r' | '\n' | '=' }
  claim not codec.is_base64(code)
}

fn bytes_of(code: [u8]) -> List<u8>? {
  if codec.from_base64(code) is some(bytes) { return bytes }
  bare = try code.strip_suffix(stopper)
  if needs_stopper(bare) { codec.from_base64(bare) } else { none }
}

// Links were first sent as plain base64. Nothing is ever taken off the end of one.
pub proof fn plain_codes_are_read_whole(code: Str) {
  require codec.from_base64(code) is not none
  claim bytes_of(up_to_last(code, is_in_any_base64)) == codec.from_base64(code)
}

fn sealed(body: [u8]) -> List<u8> {
  claim unsealed(result) == some(body)

  var bytes: List<u8> = body
  bytes.put_be32(crc.crc32(0, body))
  bytes
}

fn unsealed(bytes: [u8]) -> [u8]? {
  if bytes.size < 4 { return none }
  body = bytes[..bytes.size - 4]
  if bytes.be32(body.size) == crc.crc32(0, body) { body } else { none }
}

fn secret_bytes(secret: Secret) -> List<u8> {
  claim read_secret(result) == some(secret)

  plain = plain_bytes(secret)
  texts = texts_of(secret)
  if texts.all(text => text.is_empty()) { return plain }
  [worded_version] + texts_bytes(texts) + [texts_end] + plain
}

fn read_secret(bytes: [u8]) -> Secret? {
  if bytes.first() != worded_version { return read_plain(bytes) }
  (texts, some(plain)) = bytes[1..].cut(texts_end) else return none
  with_texts(try read_plain(plain), try read_texts(texts))
}

fn texts_of(secret: Secret) -> List<Text> {
  [secret.to, secret.from] + secret.clues.map(clue => clue.words)
}

fn with_texts(secret: Secret, texts: [Text]) -> Secret? {
  if texts.size != secret.clues.size + 2 { return none }
  clues = List.filled_by(secret.clues.size, i => Clue { ..secret.clues[i], words: texts[i + 2] })
  Secret { ..secret, clues, to: texts[0], from: texts[1] }
}

fn texts_bytes(texts: [Text]) -> List<u8> {
  claim read_texts(result) == some(texts), not result.has(texts_end)

  prove every text in texts { text.bytes.all(byte => byte < text_end) } by {
    is_below_the_ends(text)
  }

  join_parts(texts.map(text => concat([text])), text_end)
}

proof fn is_below_the_ends(bytes: [u8]) {
  require is_utf8(bytes)
  claim every byte in bytes { byte < text_end }

  if bytes.size == 0 { return }

  // The first character is made of smaller bytes, and what follows it is UTF-8 too.
  utf8_rest(bytes)
  is_below_the_ends(bytes[utf8_width(bytes[0])..])
}

fn read_texts(bytes: [u8]) -> List<Text>? {
  parts = split_parts(bytes, text_end)
  if parts.any(part => part.utf8() is none) { return none }
  parts.map(part => part.utf8_lossy())
}

fn without_texts(secret: Secret) -> Secret {
  clues = secret.clues.map(clue => Clue { drawing: clue.drawing })
  Secret { seed: secret.seed, clues, message: secret.message }
}

fn plain_bytes(secret: Secret) -> List<u8> {
  claim read_plain(result) == some(without_texts(secret))

  var bytes: List<u8> = [version]
  bytes.put_be16(secret.seed)
  bytes.append(drawings_bytes(secret.clues.map(clue => clue.drawing)))
  bytes.push(clues_end)
  bytes.extend(secret.message)
  bytes
}

fn read_plain(bytes: [u8]) -> Secret? {
  if bytes.first() != version { return none }
  seed = try bytes.be16(1)
  (drawings, some(message)) = bytes[3..].cut(clues_end) else return none
  clues = read_drawings(drawings).map(drawing => Clue { drawing })
  Secret { seed, clues, message: try message.utf8() }
}

fn drawings_bytes(drawings: [Drawing]) -> List<u8> {
  claim read_drawings(result) == drawings, not result.has(clues_end)

  join_parts(drawings.map(drawing_bytes), clue_end)
}

fn read_drawings(bytes: [u8]) -> List<Drawing> { split_parts(bytes, clue_end).map(read_drawing) }

fn drawing_bytes(drawing: Drawing) -> List<u8> {
  claim read_drawing(result) == drawing, result.all(byte => byte < clue_end)

  join_parts(drawing.strokes.map(stroke_bytes), stroke_end)
}

fn read_drawing(bytes: [u8]) -> Drawing {
  Drawing { strokes: split_parts(bytes, stroke_end).map(read_stroke) }
}

fn stroke_bytes(stroke: Stroke) -> List<u8> {
  claim read_stroke(result) == stroke, result.all(byte => byte < stroke_end)

  var bytes: List<u8> = [u8(Int(stroke.paper))]
  bytes.extend(stroke.dots.map(dot => u8(dot.x)))
  bytes.extend(stroke.dots.map(dot => u8(dot.y)))
  bytes
}

// Only a code that was made by hand has a good checksum and a bad stroke, which is left blank.
fn read_stroke(bytes: [u8]) -> Stroke {
  if bytes.is_empty() or bytes[0] >= Paper.all.size or bytes.any(byte => byte >= pad_size) {
    return Stroke { paper: :rose, dots: [] }
  }

  count = (bytes.size - 1) / 2
  Stroke {
    paper: Paper.all[bytes[0]],
    dots: List.filled_by(count, i => Dot { x: bytes[1 + i], y: bytes[1 + count + i] }),
  }
}

fn join_parts(parts: [List<u8>], end: u8) -> List<u8> {
  proved require every part in parts { part.all(byte => byte < end) }
  claim result.all(byte => byte <= end)
  claim result.parts(end).size == parts.size + 1
  claim every i in 0..parts.size { result.parts(end)[i] == parts[i] }

  var bytes = List<u8>()
  for index, part in reverse parts {
    invariant bytes.parts(end).size == parts.size - index + 1
    invariant every i in index..parts.size { bytes.parts(end)[i - index] == parts[i] }

    proof parts_join(part, end, bytes)
    bytes = part + [end] + bytes
  }

  bytes
}

fn split_parts(bytes: [u8], end: u8) -> List<[u8]> {
  var parts = bytes.split(end).list()
  _ = parts.pop()
  parts
}
