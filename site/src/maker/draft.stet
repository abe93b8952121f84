// The garden that's being made, which is kept in the browser from one visit to the next.
import storage
import ../rules/link
import ../rules/secret { Secret }
import ../rules/stamps { Stamp }

live saved = storage.slot("draft", "", on.outside_change: load())

pub var secret = link.decode(@saved.value) else example()
pub live code = link.encode(@secret)

fn example() -> Secret {
  clues = [Stamp.cup, Stamp.boat, Stamp.ring].map(stamp => stamp.drawing())
  Secret { seed: any_seed(), clues, message: "Will you marry me?" }
}

fn any_seed() -> u16 { u16(Random.below(65_536)) }

fn load() {
  if link.decode(@saved.value) is some(newer) { @secret = newer }
}

pub fn save() { @saved.set(@code) }

pub fn set_message(message: Str) {
  @secret.message = message
  save()
}

pub fn replant() {
  @secret.seed = any_seed()
  save()
}
