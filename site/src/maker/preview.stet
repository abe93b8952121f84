// Shows one picture of the draft, from a camera that keeps stepping off its viewpoint and back.
import browser
import math { pi }
import ../frames
import ../paint/scene { Scene }
import ../paint/staging { Shot, Spotlight }
import ../plan { Plan }
import ../rules/garden { Garden, grow }
import ../rules/pose { Pose, ramp }
import ../rules/secret { Field, Secret, message_problem }
import ../rules/walking

// These are seconds into the camera's round.
const leaves_at = 4.0
const farthest_at = 7.5
const back_at = 11.0
const round_length = 12.0

const sidestep = 340.0

pub view Preview(secret: Secret, picture: Int, children: view()) {
  live garden = grow(showable(secret))
  live scrap_count = @garden.pictures.sum(it => it.scraps.size)

  // A first visit opens on confetti, which then gathers.
  var clock = farthest_at
  var has_begun = false
  live pose = pose_at(@garden, picture, @clock)

  // An edit is shown joined up at once.
  task play {
    restart on secret, picture

    if @has_begun or frames.prefers_stillness() { @clock = 0.0 }
    @has_begun = true
    await next_draw()
    canvas = document.element("canvas#preview")
    var scene = Scene(@garden)
    var last_frame: F64? = none
    loop {
      scene.paint(canvas, shot_at(@garden, picture, @clock))
      elapsed = await frames.next(edit last_frame)
      if not frames.prefers_stillness() { @clock += elapsed }
    }
  }

  <figure class="stage">
    <canvas id="preview" role="img" aria-label="A preview of your garden"></canvas>
    <Plan grounds={@garden.grounds} known={@garden.pictures.size} visitor={@pose}/>
    <figcaption class="glass">
      <div>
        <strong>
          if picture == secret.clues.size { "The message" } else { "Clue {picture + 1}" }
          if @pose.spot() == @garden.viewpoint(picture).spot {
            ", from its spot"
          } else {
            ", off its spot"
          }
        </strong>
        <small class="wide-only">"{@scrap_count.with_commas()} scraps hang in this garden"</small>
      </div>
      children()
    </figcaption>
  </figure>
}

// The garden stays up while the message is empty, or it or a clue's words can't be sent.
fn showable(take secret: Secret) -> Secret {
  if message_problem(secret.message) is not none { secret.message = "…" }
  for index, edit clue in secret.clues {
    if Field.words(index + 1).problem_with(clue.words) is not none { clue.words = "…" }
  }

  secret
}

fn shot_at(garden: Garden, picture: Int, clock: F64) -> Shot {
  time = clock.floor_mod(round_length)
  progress = ramp(time, leaves_at + 1.0, leaves_at - 0.5) + ramp(time, back_at, round_length)
  Shot {
    pose: pose_at(garden, picture, clock),
    found: garden.pictures.size,
    spotlight: Spotlight { picture, progress },
    seconds: clock,
  }
}

// The camera steps toward the middle of the lawn, and keeps its eye on the scraps.
fn pose_at(garden: Garden, picture: Int, clock: F64) -> Pose {
  home = Pose.at(garden.viewpoint(picture))
  inward = home.turn_to(home.bearing_to(Pose { east: 0.0, north: 0.0 }))
  bearing = home.facing + (0.4 * pi).copysign(inward)
  farthest = walking.short_of(garden.grounds, home, home.moved(bearing, sidestep))

  time = clock.floor_mod(round_length)
  share = ramp(time, leaves_at, farthest_at) * ramp(time, back_at, farthest_at)
  here = home.moved(bearing, share * home.distance_to(farthest))
  Pose { ..here, facing: here.bearing_to(home.moved(home.facing, 600.0)) }
}
