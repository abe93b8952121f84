// Says how far a walk has got in one garden, without holding any of that garden.
import codec
import sha256
import ./link
import ./secret { Secret }

pub fn after(secret: Secret, found: Int) -> Text {
  codec.hex(sha256.sha256("{found} {link.encode(secret)}"))
}

// How many pictures had been found. It's 0 for another garden's bookmark, or a damaged one.
pub fn finds_in(bookmark: Str, secret: Secret) -> Size {
  claim result <= secret.clues.size + 1
  claim result == 0 or bookmark == after(secret, result)
  claim result > 0 or every found in 1..=secret.clues.size + 1 { bookmark != after(secret, found) }

  for found in 1..=secret.clues.size + 1 {
    if bookmark == after(secret, found) { return found }
  }

  0
}
