// One visit to a garden, from its welcome on: where the visitor is, and what they've found.
import ../frames
import ../paint/staging { Shot }
import ../rules/garden { grow }
import ../rules/hunt { Hunt, Steering }
import ../rules/pose { Pose }
import ../rules/secret { Secret }
import ./chime
import ./progress

pub helper visit(secret: Secret) {
  pub live garden = grow(secret)
  pub var hunt = Hunt(@garden)
  pub var shot = Shot { pose: @hunt.pose }
  pub var has_entered = false
  pub var earlier_finds = progress.finds_in(secret)

  pub fn enter() {
    if @earlier_finds > 0 {
      @hunt = Hunt.resumed(@garden, @earlier_finds)
      @shot.found = @hunt.found  // Otherwise the last clue's words would settle all over again.
    }

    @has_entered = true
  }

  pub fn start_again() {
    progress.forget(secret)
    @has_entered = true
  }

  pub fn advance(steering: Steering, seconds: F64) {
    sought = @hunt.found
    @hunt.advance(@garden, steering, seconds)
    if @hunt.found > sought {
      progress.remember(secret, @hunt.found)
      chime.ring(sought, @hunt.has_found_all(@garden))
    }

    @shot.follow(@garden, @hunt, seconds, frames.prefers_stillness())
  }

  pub fn nudge(turn: F64, distance: F64) { @hunt.nudge(@garden, turn, distance) }

  pub fn stroll_to(wish: Pose) { @hunt.stroll_to(@garden, wish) }

  pub fn lead_to(picture: Size) { @hunt.visit(@garden, picture) }
}
