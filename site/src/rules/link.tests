import ./stamps { Stamp }

fn sample() -> Secret {
  Secret {
    seed: 513,
    clues: [Stamp.cup.drawing(), Stamp.ring.drawing()],
    message: "Zoë,\n結婚? 💍",
  }
}

test "a secret comes back from its code" (secret: Secret) {
  expect decode(encode(secret)) == secret
}

test "a code that's cut short is refused, and never gives part of a message" {
  code = encode(sample())
  for size in 0..code.size { expect decode(code[..size]) is none }
}

test "a code with a wrong letter is refused" {
  code = encode(sample())
  for at in 0..code.size {
    wrong = if code[at] is 'A'..='Z' { "z" } else { "A" }
    expect decode("{code[..at]}{wrong}{code[at + 1..]}") is none
  }
}

test "a code that was made by hand can't cause a panic" (clues: [u8], message: [u8]) {
  body = concat([[version, 0, 0], clues, [stroke_end, clue_end, clues_end], message])
  _ = decode(codec.base64_url(sealed(body)))
}
