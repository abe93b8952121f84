import ../samples { question_code }

test "only a full stop at the very end marks the untouched sample" {
  (ending, is_untouched_sample) = each(("", false), (".", true), ("..", true), (".)", false))
  draft = read_saved(question_code + ending) else panic("the draft should be readable")
  expect draft.message == "Will you marry me?" and draft.is_untouched_sample == is_untouched_sample
}

test "a damaged text is no draft, with the mark or without" {
  expect read_saved(each("", ".", "AQ", "AQ.", "{question_code}x.")) is none
}
