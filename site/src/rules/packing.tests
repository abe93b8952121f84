import codec
import ./link { decode, sample }

test "a code that was made by hand can't cause a panic" (clues: [u8], message: [u8]) {
  body = concat([[version, 0, 0], clues, [stroke_end, clue_end, clues_end], message])
  _ = decode(codec.base64_url(sealed(body)))
  _ = decode(codec.base64_url(sealed(concat([[worded_version], message, [texts_end], body]))))
}

// If this fails, links with words that people have already sent can't be read.
test "a link with words and names goes on meaning the same" {
  secret = Secret { seed: 77, clues: [Clue { words: "Hi" }, Clue {}], message: "?", from: "Jo" }
  body = concat([[2, 254], "Jo", [254], "Hi", [254, 254, 255], [1, 0, 77, 254, 254, 255], "?"])
  expect secret_bytes(secret) == body and read_secret(body) == secret
}

test "a code needs just one text for each name and clue, and each has to be UTF-8" {
  (texts, is_read) = each(
    (concat([[text_end].repeat(3)]), false),
    (concat([[text_end].repeat(4)]), true),
    (concat([[text_end].repeat(5)]), false),
    (concat([[0xC3], [text_end].repeat(4)]), false),
  )
  body = concat([[worded_version], texts, [texts_end], wordless_bytes(sample())])
  expect (read_secret(body) is not none) == is_read
}
