// The screen for someone who has opened a link.
import icons { Icon }
import unicode
import widgets/dialog
import ../plan { Plan }
import ../rules/editing
import ../rules/garden { Garden }
import ../rules/guide
import ../rules/hunt { Hunt }
import ../rules/secret { Secret, character_count }
import ./keys
import ./scroller { Scroller }
import ./tray { Tray }
import ./trial
import ./viewport { Viewport }
import ./visiting

// Names that have more characters than this between them are set in smaller type.
const short_names = 14

// `is_own` is true if the garden is this browser's draft.
pub view Walk(secret: Secret, is_own: Bool) {
  live visit = visiting.visit(secret)
  live held_keys = keys.held()
  live found = @visit.hunt.found
  live pencil = editing.pencil_for(@visit.hunt.has_found_all(@visit.garden), is_own, trial.is_on)

  <main
    class="walk stage dark"
    tabindex="-1"
    on.keydown={@held_keys.press(event)}
    on.keyup={@held_keys.release(event)}
  >
    <Viewport visit={@visit} held_keys={@held_keys}/>
    if @visit.has_entered {
      <Plan grounds={@visit.garden.grounds} known={@found} visitor={@visit.hunt.pose}/>
      <Tray secret={secret} found={@found} pencil={@pencil} on.choose={@visit.lead_to(value)}/>
      <Guide garden={@visit.garden} hunt={@visit.hunt} on.lead={@visit.lead_to(@found)}/>
    } else {
      <Welcome
        to={secret.to}
        from={secret.from}
        picture_count={@visit.garden.pictures.size}
        is_returning={@visit.earlier_finds > 0}
        on.enter={@visit.enter()}
        on.start_again={@visit.start_again()}
      />
    }
    <dialog.ConfirmDialog/>
  </main>
}

view Guide(garden: Garden, hunt: Hunt, on.lead) {
  live guidance = guide.guidance(garden, hunt)

  <footer class="guide glass">
    <Scroller>
      <h1>
        for row, line in @guidance.title.lines() key row { <span dir="auto">{line}<br/></span> }
      </h1>
      if not @guidance.words.is_empty() { <blockquote dir="auto">{@guidance.words}</blockquote> }
      <p>{@guidance.detail}</p>
    </Scroller>
    if hunt.has_found_all(garden) {
      <a class="invitation" href="#">"Hide a message of your own"</a>
    } else {
      <button on.click={on.lead()}><Icon name={icons.footprints}/>"Lead me there"</button>
    }
  </footer>
}

view Welcome(to: Str, from: Str, picture_count: Int, is_returning: Bool, on.enter, on.start_again) {
  is_named = not to.is_empty() or not from.is_empty()

  <dialog.Dialog class="welcome" aria-label="Welcome" on.close={on.enter()}>
    <p class="eyebrow">"Stand Exactly Here"</p>
    if is_named {
      <Greeting to={to} from={from}/>
    } else {
      <h1>"Someone has hidden a message for you"</h1>
    }
    <p>
      "It looks like confetti. But from {picture_count.with_noun("spot", "spots")} in this garden, "
      "the scraps line up."
    </p>
    <ul>
      <li><Icon name={icons.footprints}/>"Tap the lawn to walk"</li>
      <li><Icon name={icons.move_horizontal}/>"Drag to look around"</li>
      <li class="wide-only"><Icon name={icons.keyboard}/>"Or use the arrow keys"</li>
    </ul>
    <div class="choices">
      <button class="primary" autofocus on.click={on.enter()}>
        if is_returning { "Carry on" } else { "Step into the garden" }
      </button>
      if is_returning { <button on.click={on.start_again()}>"Start again"</button> }
    </div>
  </dialog.Dialog>
}

// A phone's keyboard may leave a space after a name, which shouldn't come before the comma.
view Greeting(to: Str, from: Str) {
  <h1 class="greeting" class.long={character_count(to) + character_count(from) > short_names}>
    "A message for "
    if to.is_empty() { "you" } else { <bdi>{unicode.trim(to)}</bdi> }
    if not from.is_empty() {
      ", "
      <span>"from " <bdi>{unicode.trim(from)}</bdi></span>
    }
  </h1>
}
