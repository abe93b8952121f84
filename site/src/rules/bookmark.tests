test "a bookmark gives its finds back in its own garden alone" (secret: Secret, other: Secret) {
  set_time_limit(120s)
  for found in 1..=secret.clues.size + 1 {
    bookmark = after(secret, found)
    expect finds_in(bookmark, secret) == found
    expect other == secret or finds_in(bookmark, other) == 0
  }
}
