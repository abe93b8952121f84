// The clock for an animation.

// A hidden tab gets no frames, and shouldn't leap ahead when it comes back.
const longest_frame = 0.5

// Waits for a frame, and returns the seconds since the one at `last`.
pub fn next(edit last: F64?) -> F64 {
  now = await Window.next_frame()
  seconds = (now - (last else now)) / 1000.0
  last = now
  min(seconds, longest_frame)
}

pub fn prefers_stillness() -> Bool { Window.matches_media("(prefers-reduced-motion: reduce)") }
