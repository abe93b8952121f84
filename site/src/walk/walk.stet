// The screen for someone who has opened a link.
import browser
import icons { Icon }
import unicode
import extra/gestures { Pointers }
import widgets/dialog
import ../frames
import ../paint/camera { Camera }
import ../paint/scene { Scene }
import ../paint/staging { Shot }
import ../plan { Plan }
import ../rules/editing
import ../rules/garden { Garden, grow }
import ../rules/guide
import ../rules/hunt { Hunt }
import ../rules/secret { Secret, character_count }
import ./chime
import ./keys
import ./progress
import ./scroller { Scroller }
import ./tray { Tray }
import ./trial

// A drag from the top of the screen to the bottom walks this many centimeters.
const full_drag = 900.0

const centimeters_per_wheel_pixel = 0.4

// Names that have more characters than this between them are set in smaller type.
const short_names = 14

// `is_own` is true if the garden is this browser's draft.
pub view Walk(secret: Secret, is_own: Bool) {
  live garden = grow(secret)
  var hunt = Hunt(@garden)
  var shot = Shot { pose: @hunt.pose }
  var held_keys = List<Text>()
  var pointers = Pointers()
  var has_entered = false
  var earlier_finds = progress.finds_in(secret)

  fn enter() {
    if @earlier_finds > 0 {
      @hunt = Hunt.resumed(@garden, @earlier_finds)
      @shot.found = @hunt.found  // These have had their chimes.
    }

    @has_entered = true
  }

  fn start_again() {
    progress.forget(secret)
    @has_entered = true
  }

  fn play(canvas: HTMLCanvasElement) {
    var scene = Scene(@garden)
    var last_frame: F64? = none
    loop {
      advance(await frames.next(edit last_frame))
      scene.paint(canvas, @shot)
    }
  }

  fn advance(seconds: F64) {
    @hunt.advance(@garden, keys.steering(@held_keys, @pointers.count() > 0), seconds)
    if @hunt.found > @shot.found {
      progress.remember(secret, @hunt.found)
      chime.ring(@shot.found, @hunt.has_found_all(@garden))
    }

    @shot.follow(@garden, @hunt, seconds, frames.prefers_stillness())
  }

  fn press_key(event: KeyEvent) {
    if keys.move_for(event.code) is none or event.ctrl or event.meta or event.alt { return }
    event.prevent_default()
    if not @held_keys.has(event.code) { @held_keys.push(event.code) }
  }

  // A Mac doesn't report keys that are let go while Command is down.
  fn release_key(event: KeyEvent) {
    @held_keys.retain(code => code != event.code and event.key != "Meta")
  }

  fn camera_for(event: PointerEvent) -> Camera {
    Camera(@hunt.pose, event.width, event.height, @shot.spotlight.strength())
  }

  fn drag(event: PointerEvent) {
    motion = @pointers.move(event) else return
    @hunt.nudge(@garden, -motion.dx / camera_for(event).focal, motion.dy / event.height * full_drag)
  }

  fn lift(event: PointerEvent) {
    is_tap = @pointers.lift(event)
    if is_tap {
      @hunt.stroll_to(@garden, camera_for(event).ground_at(event.x, event.y))
    }
  }

  // A key or a button that's let go in another window is never reported.
  task let_go {
    loop {
      await Window.wait_for(["blur"])
      @held_keys.clear()
      @pointers = Pointers()
    }
  }

  <main
    class="walk stage dark"
    tabindex="-1"
    on.keydown={press_key(event)}
    on.keyup={release_key(event)}
  >
    <canvas
      role="img"
      aria-label="A garden of hanging scraps"
      on.mount={await play(element)}
      on.pointerdown={if event.button == 0 { @pointers.press(event) }}
      on.pointermove={drag(event)}
      on.pointerup={lift(event)}
      on.pointercancel={@pointers.cancel(event)}
      on.wheel={
        if not event.ctrl {
          @hunt.nudge(@garden, 0.0, -event.dy * centimeters_per_wheel_pixel)
        }
      }
    ></canvas>
    if @has_entered {
      <Plan grounds={@garden.grounds} known={@hunt.found} visitor={@hunt.pose}/>
      <Tray
        secret={secret}
        found={@hunt.found}
        pencil={editing.pencil_for(@hunt.has_found_all(@garden), is_own, trial.is_on)}
        on.choose={@hunt.visit(@garden, value)}
      />
      <Guide garden={@garden} hunt={@hunt} on.lead={@hunt.visit(@garden, @hunt.found)}/>
    } else {
      <Welcome
        to={secret.to}
        from={secret.from}
        picture_count={@garden.pictures.size}
        is_returning={@earlier_finds > 0}
        on.enter={enter()}
        on.start_again={start_again()}
      />
    }
    <dialog.ConfirmDialog/>
  </main>
}

view Guide(garden: Garden, hunt: Hunt, on.lead) {
  live guidance = guide.guidance(garden, hunt)

  <footer class="guide glass">
    <Scroller>
      <h1>
        for row, line in @guidance.title.lines() key row { <span dir="auto">{line}<br/></span> }
      </h1>
      if not @guidance.words.is_empty() { <blockquote dir="auto">{@guidance.words}</blockquote> }
      <p>{@guidance.detail}</p>
    </Scroller>
    if hunt.has_found_all(garden) {
      <a class="invitation" href="#">"Hide a message of your own"</a>
    } else {
      <button on.click={on.lead()}><Icon name={icons.footprints}/>"Lead me there"</button>
    }
  </footer>
}

view Welcome(to: Str, from: Str, picture_count: Int, is_returning: Bool, on.enter, on.start_again) {
  is_named = not to.is_empty() or not from.is_empty()

  <dialog.Dialog class="welcome" aria-label="Welcome" on.close={on.enter()}>
    <p class="eyebrow">"Stand Exactly Here"</p>
    if is_named {
      <Greeting to={to} from={from}/>
    } else {
      <h1>"Someone has hidden a message for you"</h1>
    }
    <p>
      "It looks like confetti. But from {picture_count.with_noun("spot", "spots")} in this garden, "
      "the scraps line up."
    </p>
    <ul>
      <li><Icon name={icons.footprints}/>"Tap the lawn to walk"</li>
      <li><Icon name={icons.move_horizontal}/>"Drag to look around"</li>
      <li class="wide-only"><Icon name={icons.keyboard}/>"Or use the arrow keys"</li>
    </ul>
    <div class="choices">
      <button class="primary" autofocus on.click={on.enter()}>
        if is_returning { "Carry on" } else { "Step into the garden" }
      </button>
      if is_returning { <button on.click={on.start_again()}>"Start again"</button> }
    </div>
  </dialog.Dialog>
}

// A phone's keyboard may leave a space after a name, which shouldn't come before the comma.
view Greeting(to: Str, from: Str) {
  <h1 class="greeting" class.long={character_count(to) + character_count(from) > short_names}>
    "A message for "
    if to.is_empty() { "you" } else { <bdi>{unicode.trim(to)}</bdi> }
    if not from.is_empty() {
      ", "
      <span>"from " <bdi>{unicode.trim(from)}</bdi></span>
    }
  </h1>
}
