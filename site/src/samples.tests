// The gardens that tests share.
import ./rules/secret { Clue, Dot, Drawing, Secret, Stroke }
import ./rules/stamps { Stamp }

// These have been sent. Both have seed 77 and no clues, and they differ only in their messages:
// "Will you marry me?", and "Marry me" with "Sam" below it.
pub const question_code = "AQBN_1dpbGwgeW91IG1hcnJ5IG1lPz-btyo"
pub const signed_code = "AQBN_01hcnJ5IG1lClNhbU258Mg"

// So has this, from before clues had words. It has seed 77, a house, a star and the same question.
pub const house_and_star_code =
  "AQBNAygoeMjIKMhuKG7IyP3-BHi0FNw8eBTSWlrSFP3-_1dpbGwgeW91IG1hcnJ5IG1lP8Igi8Y"

// It's to Sam from Jo. Its clues are a house with "Our first flat", and just "Nearly there".
pub const typo_code = "AlNhbf5Kb_5PdXIgZmlyc3QgZmxhdP5OZWFybHkgdGhlcmX-_wEATQMoKHjIyCjIbihuyMj9_v7_"
  + "V2lsbCB5b3UgbWFyeSBtZT_fTTvE"

// In this garden the gate is at (0, -1100), and the viewpoints are at (272, -109), (-229, 651)
// and (949, -488). The tests that walk it have figures that were worked out from those by hand.
pub fn proposal() -> Secret {
  Secret { seed: 14, clues: [Stamp.house.clue(), Stamp.ring.clue()], message: "Zoë, marry me? 💍" }
}

// This is the maker's sample, with names and some words.
pub fn story() -> Secret {
  clues: List<Clue> = [
    Clue { ..Stamp.cup.clue(), words: "Where we met" },
    Stamp.boat.clue(),
    Clue { ..Stamp.ring.clue(), words: "You can guess" },
  ]
  Secret { seed: 14, clues, message: "Will you marry me?", to: "Sam", from: "Jo" }
}

pub const flat_white = "The café where you spilled my flat white"

// Its drawings reach each corner of the pad, and its words and names are the hardest to fit.
pub fn wordiest() -> Secret {
  corners: List<(u8, u8)> = [(0, 0), (239, 0), (239, 239), (0, 239), (0, 0)]
  dots = corners.map(((x, y)) => Dot { x, y })
  drawing = Drawing { strokes: [Stroke { paper: :fern, dots }] }
  all: List<Text> = [
    "W".repeat(40),
    "💍".repeat(40),
    "هل تتذكرين المقهى؟",
    "Ỹến, jf gy",
    flat_white,
  ]
  name = "W".repeat(24)
  Secret {
    seed: 7,
    clues: all.map(words => Clue { drawing, words }),
    message: "?",
    to: name,
    from: name,
  }
}
