// The latest walk in this tab. A browser that can't keep it starts each walk at the gate.
import ../rules/bookmark
import ../rules/secret { Secret }

const storage_key = "walk"

pub fn finds_in(secret: Secret) -> Size {
  bookmark.finds_in(Storage.get(:session, storage_key) else return 0, secret)
}

pub fn remember(secret: Secret, found: Int) {
  _ = Storage.set(:session, storage_key, bookmark.after(secret, found))
}

// A walk in any other garden is kept.
pub fn forget(secret: Secret) {
  if finds_in(secret) > 0 { _ = Storage.set(:session, storage_key, none) }
}
