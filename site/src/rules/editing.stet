// Which pencil a walk's tray has. Each leads to the sender's screen, which gives away the message
// and the clues' words.

pub type Pencil = back_to_editing | edit_this_garden

// `is_own` is true if the garden is this browser's draft, and `is_trial` if its walk was just begun
// with Try the walk.
pub table pencil_for(has_found_all: Bool, is_own: Bool, is_trial: Bool) -> Pencil? {
  true  | true  | _    => :back_to_editing
  true  | false | _    => :edit_this_garden
  false | true  | true => :back_to_editing
  false | _     | _    => none
}

// Nobody can skip to the message but a sender who is trying their own walk.
pub proof fn keeps_the_message_secret(is_own: Bool, is_trial: Bool) {
  claim (pencil_for(false, is_own, is_trial) is not none) == (is_own and is_trial)
}

// Whoever has found the message can edit it, and Back to editing never leads to another garden.
pub proof fn leads_to_this_garden(has_found_all: Bool, is_own: Bool, is_trial: Bool) {
  claim pencil_for(true, is_own, is_trial) is not none
  claim if pencil_for(has_found_all, is_own, is_trial) is some(pencil) {
    (pencil == :back_to_editing) == is_own
  }
}
