import crc
import ../samples
import ./garden
import ./secret { Clue }
import ./stamps { Stamp }

pub fn sample() -> Secret {
  Secret { seed: 513, clues: [Stamp.cup.clue(), Stamp.ring.clue()], message: "Zoë,\n結婚? 💍" }
}

test "a secret comes back from its code" (secret: Secret) {
  expect decode(encode(secret)) == secret
}

// Links used to be written like this, and some of those end in a dash or an underscore.
fn code_without_stopper(secret: Secret) -> Text { codec.base64_url(packing.pack(secret)) }

const alphabet = "ABCDEFGHIJKLMNOPQRSTUVWXYZabcdefghijklmnopqrstuvwxyz0123456789-_"

test "any run of other characters after a code is ignored" (secret: Secret, text: Text) {
  others = text.chars.list().map(it => "{it}").filter(it => not alphabet.contains(it))
  for code in [encode(secret), code_without_stopper(secret)] {
    expect decode(code + others.join("")) == secret
  }
}

test "no letter of a code is ignored after one, and nor is any mark before its end" {
  code = encode(Secret { seed: 77, clues: [], message: "Will you marry me?" })
  for byte in 32..127 {
    extra = Char(u8(byte))
    is_ignored = not alphabet.has(u8(byte))
    expect (extra, decode("{code}{extra}") is not none) == (extra, is_ignored)
    for at in 0..code.size { expect decode("{code[..at]}{extra}{code[at..]}") is none }
  }
}

test "however a code's bytes end, it ends in a letter or digit, and damage never gives another" {
  message = each("Jo?", "Sam?", "Alex?")
  for seed in 0..1000 {
    secret = Secret { seed: u16(seed), clues: [], message }
    code = encode(secret)
    expect code[code.size - 1] is 'a'..='z' | 'A'..='Z' | '0'..='9'
    expect decode(code) == secret and decode(code_without_stopper(secret)) == secret
    for lost in 0..4 {
      for ending in ["", ".", "0", "A", "-", "-0"] {
        expect (decode("{code[..code.size - lost]}{ending}") else secret) == secret
      }
    }
  }
}

test "a code that has been respelled in ordinary base64 still opens, even if it ends in + or /" {
  var last_letters = Set<u8>()
  for seed in 0..300 {
    secret = Secret { seed: u16(seed), clues: [], message: "Marry me, Jo?" }
    code = code_without_stopper(secret).replace("-", "+").replace("_", "/")
    last_letters.add(code[code.size - 1])
    for ending in ["", ").", "\r\n", "”"] { expect decode(code + ending) == secret }
  }

  expect last_letters.has('+') and last_letters.has('/')
}

test "a code that's cut short is refused, and never gives part of a message" {
  code = encode(each(sample(), worded_sample()))
  for size in 0..code.size { expect decode(code[..size]) is none }
}

test "a code with a wrong letter is refused" {
  code = encode(each(sample(), worded_sample()))
  for at in 0..code.size {
    wrong = if code[at] is 'A'..='Z' { "z" } else { "A" }
    expect decode("{code[..at]}{wrong}{code[at + 1..]}") is none
  }
}

fn sent() -> Secret {
  code = "AQAOAzIyvr5p0tJp_QAWeNp9Hn39ALS0Uir9AWJijo7SkZHS_f4Buretn4x4ZFFDOTY5Q1FkeIyfrbe6nrLF093g"
    + "3dPFsp6Kd2lfXF9pd4qe_QNIX5GoeEioLRAQLVwtLf3-_1pvw6ssIG1hcnJ5IG1lPyDwn5KNoMYg0Q"
  decode(code) else panic("the link should be readable")
}

// If this fails, links that people have already sent would open a different garden.
test "a link that has been sent goes on giving the same garden" {
  grown = garden.grow(sent())
  expect grown.message() == "Zoë, marry me? 💍"

  var places = ""
  for feature in grown.grounds.features { places.add("{feature.spot.east} {feature.spot.north} ") }
  for index, picture in grown.pictures {
    for corner in picture.scraps.flat_map(scrap => scrap.corners) {
      point = grown.place_of(index, corner)
      places.add("{point.east} {point.north} {point.height} ")
    }
  }

  expect crc.crc32(0, places) == 628223807
}

fn described(grown: garden.Garden) -> Text {
  var all = ""
  for it in grown.grounds.features { all.add("{it.kind.name} {it.spot.east} {it.spot.north} ") }
  for it in grown.grounds.viewpoints {
    all.add("{it.spot.east} {it.spot.north} {it.heading.east} {it.heading.north} ")
  }

  for picture in grown.pictures {
    for it in picture.sheet.lines { all.add("{it.text} {it.up} {it.width} {it.size} ") }
    for it in picture.sheet.traces.flat_map(line => line.marks) { all.add("{it.across} {it.up} ") }

    for scrap in picture.scraps {
      all.add("{scrap.paper.name} {scrap.whim} ")
      for it in scrap.corners { all.add("{it.mark.across} {it.mark.up} {it.depth} ") }
    }
  }

  all
}

// The same goes for this, which also pins the viewpoints, the ink, the line breaks and the colors.
test "links with any number of clues go on giving the same gardens" {
  messages: List<Text> = [
    "?",
    "Sam,\n\nprom?",
    "Will you, after 12 years of Mondays, fill my life with joy?",
    "結".repeat(80),
  ]
  var all = ""
  for index in 0..24 {
    clues = List.filled_by(index % 6, i => sent().clues[i % 2])
    grown = garden.grow(Secret { seed: u16(index * 2849), clues, message: messages[index / 6] })
    all.add(described(grown))
  }

  expect crc.crc32(0, all) == 696440493
}

test "a link from before clues had words keeps its code, and every scrap" {
  secret = decode(samples.house_and_star_code) else panic("the link should be readable")
  expect encode(secret) == samples.house_and_star_code
  expect crc.crc32(0, described(garden.grow(secret))) == 4169632496
}

fn worded_sample() -> Secret {
  var secret = Secret { ..sample(), to: "שרה", from: " Jo\u{FF}" }
  secret.clues[1].words = "Cafe\u{301} 💍"
  secret
}
