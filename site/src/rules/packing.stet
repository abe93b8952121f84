// Lays a secret out as bytes, and reads it back. They come in this order:
//
// 1. The texts, which are left out if all are empty: `worded_version`, then the two names and each
//    clue's words with `text_end` after each, and then `texts_end`.
// 2. The wordless part: `version`, the seed, the drawings, `clues_end` and the message. A drawing
//    is its strokes and then `clue_end`. A stroke is its paper, its dots' x's, their y's and
//    `stroke_end`.
// 3. A checksum of both.
import crc
import ./secret { Clue, Dot, Drawing, Paper, Secret, Stroke, pad_size }

// Links that have been sent rely on `garden.grow` too. If that changes, so must these.
const version: u8 = 1
const worded_version: u8 = 2

const stroke_end: u8 = 253
const clue_end: u8 = 254
const clues_end: u8 = 255

// UTF-8 never uses these bytes, so they can end a text of any length, as a draft's may be.
const text_end: u8 = 254
const texts_end: u8 = 255

pub fn pack(secret: Secret) -> List<u8> {
  claim unpack(result) == some(secret)

  sealed(secret_bytes(secret))
}

pub fn unpack(bytes: [u8]) -> Secret? { read_secret(try unsealed(bytes)) }

fn sealed(body: [u8]) -> List<u8> {
  claim unsealed(result) == some(body)

  var bytes: List<u8> = body
  bytes.put_be32(crc.crc32(0, body))
  bytes
}

fn unsealed(bytes: [u8]) -> [u8]? {
  if bytes.size < 4 { return none }
  body = bytes[..bytes.size - 4]
  if bytes.be32(body.size) == crc.crc32(0, body) { body } else { none }
}

fn secret_bytes(secret: Secret) -> List<u8> {
  claim read_secret(result) == some(secret)

  wordless = wordless_bytes(secret)
  texts = texts_of(secret)
  if texts.all(text => text.is_empty()) { return wordless }
  [worded_version] + texts_bytes(texts) + [texts_end] + wordless
}

fn read_secret(bytes: [u8]) -> Secret? {
  if bytes.first() != worded_version { return read_wordless(bytes) }
  (texts, some(wordless)) = bytes[1..].cut(texts_end) else return none
  with_texts(try read_wordless(wordless), try read_texts(texts))
}

fn texts_of(secret: Secret) -> List<Text> {
  [secret.to, secret.from] + secret.clues.map(clue => clue.words)
}

fn with_texts(secret: Secret, texts: [Text]) -> Secret? {
  if texts.size != secret.clues.size + 2 { return none }
  clues = List.filled_by(secret.clues.size, i => Clue { ..secret.clues[i], words: texts[i + 2] })
  Secret { ..secret, clues, to: texts[0], from: texts[1] }
}

fn texts_bytes(texts: [Text]) -> List<u8> {
  claim read_texts(result) == some(texts), not result.has(texts_end)

  prove every text in texts { text.bytes.all(byte => byte < text_end) } by {
    is_below_the_ends(text)
  }

  join_parts(texts.map(text => concat([text])), text_end)
}

proof fn is_below_the_ends(bytes: [u8]) {
  require is_utf8(bytes)
  claim every byte in bytes { byte < text_end }

  if bytes.size == 0 { return }

  // The first character is made of smaller bytes, and what follows it is UTF-8 too.
  utf8_rest(bytes)
  is_below_the_ends(bytes[utf8_width(bytes[0])..])
}

fn read_texts(bytes: [u8]) -> List<Text>? {
  parts = split_parts(bytes, text_end)
  if parts.any(part => part.utf8() is none) { return none }
  parts.map(part => part.utf8_lossy())
}

fn without_texts(secret: Secret) -> Secret {
  clues = secret.clues.map(clue => Clue { drawing: clue.drawing })
  Secret { seed: secret.seed, clues, message: secret.message }
}

fn wordless_bytes(secret: Secret) -> List<u8> {
  claim read_wordless(result) == some(without_texts(secret))

  var bytes: List<u8> = [version]
  bytes.put_be16(secret.seed)
  bytes.append(drawings_bytes(secret.clues.map(clue => clue.drawing)))
  bytes.push(clues_end)
  bytes.extend(secret.message)
  bytes
}

fn read_wordless(bytes: [u8]) -> Secret? {
  if bytes.first() != version { return none }
  seed = try bytes.be16(1)
  (drawings, some(message)) = bytes[3..].cut(clues_end) else return none
  clues = read_drawings(drawings).map(drawing => Clue { drawing })
  Secret { seed, clues, message: try message.utf8() }
}

fn drawings_bytes(drawings: [Drawing]) -> List<u8> {
  claim read_drawings(result) == drawings, not result.has(clues_end)

  join_parts(drawings.map(drawing_bytes), clue_end)
}

fn read_drawings(bytes: [u8]) -> List<Drawing> { split_parts(bytes, clue_end).map(read_drawing) }

fn drawing_bytes(drawing: Drawing) -> List<u8> {
  claim read_drawing(result) == drawing, result.all(byte => byte < clue_end)

  join_parts(drawing.strokes.map(stroke_bytes), stroke_end)
}

fn read_drawing(bytes: [u8]) -> Drawing {
  Drawing { strokes: split_parts(bytes, stroke_end).map(read_stroke) }
}

fn stroke_bytes(stroke: Stroke) -> List<u8> {
  claim read_stroke(result) == stroke, result.all(byte => byte < stroke_end)

  var bytes: List<u8> = [u8(Int(stroke.paper))]
  bytes.extend(stroke.dots.map(dot => u8(dot.x)))
  bytes.extend(stroke.dots.map(dot => u8(dot.y)))
  bytes
}

// Only a code that was made by hand has a good checksum and a bad stroke, which is left blank.
fn read_stroke(bytes: [u8]) -> Stroke {
  if bytes.is_empty() or bytes[0] >= Paper.all.size or bytes.any(byte => byte >= pad_size) {
    return Stroke { paper: :rose, dots: [] }
  }

  count = (bytes.size - 1) / 2
  Stroke {
    paper: Paper.all[bytes[0]],
    dots: List.filled_by(count, i => Dot { x: bytes[1 + i], y: bytes[1 + count + i] }),
  }
}

fn join_parts(parts: [List<u8>], end: u8) -> List<u8> {
  proved require every part in parts { part.all(byte => byte < end) }
  claim result.all(byte => byte <= end)
  claim result.parts(end).size == parts.size + 1
  claim every i in 0..parts.size { result.parts(end)[i] == parts[i] }

  var bytes = List<u8>()
  for index, part in reverse parts {
    invariant bytes.parts(end).size == parts.size - index + 1
    invariant every i in index..parts.size { bytes.parts(end)[i - index] == parts[i] }

    proof parts_join(part, end, bytes)
    bytes = part + [end] + bytes
  }

  bytes
}

fn split_parts(bytes: [u8], end: u8) -> List<[u8]> {
  var parts = bytes.split(end).list()
  _ = parts.pop()
  parts
}
