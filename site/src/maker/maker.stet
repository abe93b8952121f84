// The screen for someone who has a question to pop.
import browser
import icons { Icon }
import widgets/dialog
import widgets/toasts
import widgets/tooltips
import ../rules/secret { Field, as_sent, character_count, most_characters }
import ../walk/progress
import ../walk/trial
import ./clues { Clues }
import ./draft
import ./preview { Preview }
import ./undoing

pub view Maker() {
  // The preview shows whichever was touched last: the message, or the chosen clue.
  var is_on_clues = false
  live clue_shown = if @is_on_clues { draft.board.position() } else { none }

  // As with the buttons, the preview turns to the clue.
  fn press_key(event: KeyEvent) {
    match undoing.shortcut_for(event) {
      some(:undo) if draft.can_undo => draft.undo()
      some(:redo) if draft.can_redo => draft.redo()
      else => return
    }

    @is_on_clues = true
  }

  <main
    class="maker dark"
    on.keydown={press_key(event)}
    on.mount={undoing.confine_to_boxes(element)}
  >
    <div class="panel">
      <header>
        <h1>"Stand Exactly Here"</h1>
        <p>
          "Hide a message in a garden of confetti. It can only be read from one spot, and your clues lead there."
        </p>
      </header>
      <Message
        key={draft.key_for_boxes}
        on.focusin={@is_on_clues = false}
        on.input={@is_on_clues = false}
      />
      <Clues
        on.focusin={@is_on_clues = true}
        on.input={@is_on_clues = true}
        on.pointerdown={@is_on_clues = true}
      />
      <Forgetting/>
      <Sending key={draft.key_for_link}/>
    </div>
    <Preview secret={draft.secret} picture={@clue_shown else draft.secret.clues.size}>
      <button on.click={draft.replant()}><Icon name={icons.shuffle}/>"Replant"</button>
    </Preview>
    <dialog.ConfirmDialog/>
    <toasts.ToastList/>
    <tooltips.Tooltips/>
  </main>
}

// With autocomplete on, a browser may keep what was typed, and put it back once it's forgotten.
view Message(...section) {
  live count = character_count(draft.secret.message)

  <section ...>
    <div class="heading">
      <label class="eyebrow" for="message">"Your message"</label>
      <small class="count" class.danger={@count > most_characters}>
        "{@count} / {most_characters}"
      </small>
    </div>
    <textarea
      id="message"
      dir="auto"
      rows="2"
      autocomplete="off"
      placeholder="What do you want to ask?"
      value={draft.secret.message}
      on.input={draft.set_message(value)}
    ></textarea>
    <div class="names">
      <Name label="To" field={:to} name={draft.to} on.rename={draft.set_to(value)}/>
      <Name label="From" field={:from} name={draft.from} on.rename={draft.set_from(value)}/>
    </div>
  </section>
}

view Name(label: Str, field: Field, name: Str, on.rename: Text) {
  <label class="input">
    <span>{label}</span>
    <input
      dir="auto"
      autocomplete="off"
      placeholder="(optional)"
      aria-invalid={field.problem_with(as_sent(name)) is not none}
      value={name}
      on.input={on.rename(value)}
    />
  </label>
}

view Forgetting() {
  fn ask() {
    detail = "Its message, names and clues will be erased from this browser. Links that you’ve "
      + "already copied still work. The browser’s own history may still hold a link that you tried."
    if await dialog.confirm(
      "Forget this garden?",
      detail: detail,
      accept: "Forget it",
      is_destructive: true,
    ) {
      draft.forget()
    }
  }

  <section class="forgetting">
    <small>"Your draft is kept in this browser."</small>
    <button class="small ghost" on.click={await ask()}>"Forget this garden"</button>
  </section>
}

view Sending() {
  var is_sharing = false

  fn try_walk(event: PointerEvent) {
    draft.save()
    progress.forget(draft.secret)

    // With one of these held, the browser takes the link elsewhere, such as to a new tab.
    if event.ctrl or event.meta or event.shift or event.alt { return }
    event.prevent_default()
    trial.begin(draft.code)
  }

  <footer>
    if draft.secret.problem() is some(problem) {
      <p class="alert warning" role="alert">{problem.advice()}</p>
    } else {
      <a class="button" href="#{draft.code}" on.click={try_walk(event)}>
        <Icon name={icons.footprints}/>"Try the walk"
      </a>
      <button
        class="primary"
        on.click={
          draft.save()
          @is_sharing = true
        }
      >
        <Icon name={icons.link}/>"Get the link"
      </button>
      if @is_sharing { <Share on.close={@is_sharing = false}/> }
    }
  </footer>
}

view Share(on.close) {
  var home = window.location.origin + window.location.pathname
  live address = "{@home}#{draft.code}"

  fn copy_link() {
    if await Clipboard.write(@address) {
      toasts.show("Copied. Good luck!", kind: :success)
    } else {
      toasts.show(
        "This browser wouldn’t copy it. Select the link and copy it yourself.",
        kind: :error,
      )
    }
  }

  <dialog.Dialog aria-label="Your link" on.close={on.close()}>
    <h2>"Your garden is ready"</h2>
    <p>
      "The whole garden is in this link, and nothing is uploaded. If you change anything later, send a new one."
    </p>
    <input aria-label="Link to your garden" readonly value={@address}/>
    <footer>
      <button on.click={on.close()}>"Done"</button>
      <button class="primary" autofocus on.click={await copy_link()}>"Copy the link"</button>
    </footer>
  </dialog.Dialog>
}
