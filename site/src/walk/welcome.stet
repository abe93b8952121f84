// The dialog that a walk opens with.
import icons { Icon }
import unicode
import widgets/dialog
import ../rules/secret { character_count }

// Names that have more characters than this between them are set in smaller type.
const short_names = 14

pub view Welcome(
  to: Str,
  from: Str,
  picture_count: Int,
  is_returning: Bool,
  on.enter,
  on.start_again,
) {
  is_named = not to.is_empty() or not from.is_empty()

  <dialog.Dialog class="welcome" aria-label="Welcome" on.close={on.enter()}>
    <p class="eyebrow">"Stand Exactly Here"</p>
    if is_named {
      <Greeting to={to} from={from}/>
    } else {
      <h1>"Someone has hidden a message for you"</h1>
    }
    <p>
      "It looks like confetti. But from {picture_count.with_noun("spot", "spots")} in this garden, "
      "the scraps line up."
    </p>
    <ul>
      <li><Icon name={icons.footprints}/>"Tap the lawn to walk"</li>
      <li><Icon name={icons.move_horizontal}/>"Drag to look around"</li>
      <li class="wide-only"><Icon name={icons.keyboard}/>"Or use the arrow keys"</li>
    </ul>
    <div class="choices">
      <button class="primary" autofocus on.click={on.enter()}>
        if is_returning { "Carry on" } else { "Step into the garden" }
      </button>
      if is_returning { <button on.click={on.start_again()}>"Start again"</button> }
    </div>
  </dialog.Dialog>
}

// A phone's keyboard may leave a space after a name, which shouldn't come before the comma.
view Greeting(to: Str, from: Str) {
  <h1 class="greeting" class.long={character_count(to) + character_count(from) > short_names}>
    "A message for "
    if to.is_empty() { "you" } else { <bdi>{unicode.trim(to)}</bdi> }
    if not from.is_empty() {
      ", "
      <span>"from " <bdi>{unicode.trim(from)}</bdi></span>
    }
  </h1>
}
