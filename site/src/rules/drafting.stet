// A garden while it's being made, and the text that it's saved as.
import ./board { Board }
import ./link
import ./secret { Secret }

// A draft is saved as its code. This follows the code of a sample that hasn't been edited.
const untouched_mark = "."

pub data Draft {
  seed: u16,
  board: Board,
  message: Text,
  to: Text,
  from: Text,
  is_untouched_sample: Bool,
}

pub fn Draft.new(secret: Secret, is_untouched_sample: Bool = false) -> Draft {
  claim result.as_typed() == secret
  claim result.board.chosen() == secret.clues.first()

  Draft {
    seed: secret.seed,
    board: Board(secret.clues),
    message: secret.message,
    to: secret.to,
    from: secret.from,
    is_untouched_sample,
  }
}

pub fn Draft.as_typed(self) -> Secret {
  clues = @board.cards.map(card => card.clue)
  Secret { seed: @seed, clues, message: @message, to: @to, from: @from }
}

pub fn saved_text(code: Str, is_untouched_sample: Bool) -> Text {
  if is_untouched_sample { code + untouched_mark } else { code }
}

// Returns none if the text is damaged.
pub fn read_saved(text: Str) -> Draft? {
  unmarked = text.strip_suffix(untouched_mark)
  Draft(try link.decode(unmarked else text), is_untouched_sample: unmarked is not none)
}

// Saving loses nothing, and never turns a draft into a sample that a link may replace unasked.
pub proof fn saved_text_reads_back(secret: Secret, is_untouched_sample: Bool) {
  claim read_saved(saved_text(link.encode(secret), is_untouched_sample)) is some(draft)
    and draft.as_typed() == secret
    and draft.is_untouched_sample == is_untouched_sample
}
