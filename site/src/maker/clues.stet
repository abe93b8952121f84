// The row of clues, and the tools for writing and drawing the chosen one.
import icons { Icon }
import extra/sortable { Sortable }
import widgets/toasts
import ../doodle { Doodle, Face }
import ../rules/board { Card }
import ../rules/secret {
  Drawing, Paper, Stroke, as_sent, character_count, longest_words, most_clues,
}
import ../rules/stamps { Stamp }
import ./draft
import ./pad { Pad }
import ./undoing

pub view Clues(...section) {
  var paper = Paper.rose

  <section aria-label="Clues" ...>
    <div class="heading">
      <span class="eyebrow">"Clues on the way"</span>
      <button
        class="small"
        disabled={draft.board.cards.size >= most_clues}
        on.click={draft.add_clue()}
      >
        <Icon name={icons.plus}/>
        "Add a clue"
      </button>
    </div>
    <Sortable
      class="clues"
      items={draft.board.cards}
      id={card => card.id}
      name={card => name_of(card)}
      label="Clues, in order"
      flow={:across}
      on.move={draft.move_clue(value)}
    >
      view row(card) {
        <button
          class="plain clue"
          aria-label={name_of(card)}
          aria-pressed={card.id == draft.board.chosen_id}
          on.click={draft.choose_clue(card.id)}
        >
          <Face clue={card.clue}/>
        </button>
      }
    </Sortable>
    if draft.board.chosen() is some(clue) {
      // The key keeps the box's own undo from bringing in another clue's words, or forgotten ones.
      <Words key="{draft.key_for_boxes} {draft.board.chosen_id}" words={clue.words}/>
    }
    <div class="easel">
      <Papers chosen={edit @paper}/>
      if draft.board.chosen() is some(clue) {
        <Pad
          key={draft.board.chosen_id}
          drawing={clue.drawing}
          paper={@paper}
          on.stroke={add_stroke(value)}
        />
      } else {
        <p class="empty">"With no clues, the walk goes straight to your message."</p>
      }
      <Tools/>
    </div>
    <Stamps/>
  </section>
}

fn name_of(card: Card) -> Text {
  "Clue {1 + (draft.board.cards.find_where(other => other.id == card.id) else 0)}"
}

fn add_stroke(stroke: Stroke) {
  undoing.leave_box()  // A mouse has done so already, but a finger hasn't.
  if not draft.add_stroke(stroke) {
    toasts.show("This clue is out of ink. Undo a line to get some back.", kind: :warning)
  }
}

view Words(words: Str) {
  live count = character_count(as_sent(words))

  <div class="input">
    <input
      dir="auto"
      autocomplete="off"
      aria-label="Words for this clue"
      placeholder="Words for this clue"
      aria-invalid={@count > longest_words}
      value={words}
      on.input={draft.set_words(value)}
      on.blur={draft.end_typing()}
    />
    <span class="tally" class.danger={@count > longest_words}>
      if @count > 0 { "{@count} / {longest_words}" } else { "(optional)" }
    </span>
  </div>
}

view Papers(edit chosen: Paper) {
  <div class="tools" role="group" aria-label="Paper color">
    for paper in Paper.all {
      <button
        class="plain swatch"
        style.--hue="{paper.hue}"
        style.--lightness="{paper.lightness + 6}%"
        aria-label={paper.label}
        aria-pressed={paper == @chosen}
        on.click={@chosen = paper}
      ></button>
    }
  </div>
}

view Tools() {
  live has_none = draft.board.cards.is_empty()

  <div class="tools">
    <Tool label="Undo" disabled={not draft.can_undo} on.click={draft.undo()}>
      <Icon name={icons.undo_2}/>
    </Tool>
    <Tool label="Redo" disabled={not draft.can_redo} on.click={draft.redo()}>
      <Icon name={icons.redo_2}/>
    </Tool>
    <Tool label="Clear the pad" disabled={@has_none} on.click={draft.redraw(Drawing {})}>
      <Icon name={icons.eraser}/>
    </Tool>
    <Tool label="Remove this clue" disabled={@has_none} on.click={draft.remove_clue()}>
      <Icon name={icons.trash}/>
    </Tool>
  </div>
}

view Tool(label: Str, children: view(), ...button) {
  <button class="ghost icon" aria-label={label} data-tip={label} ...>children()</button>
}

view Stamps() {
  <div class="stamps" role="group" aria-label="Ready-made clues">
    <small>"Draw on the pad, or swap in one of these"</small>
    for stamp in Stamp.all {
      <button
        class="plain"
        aria-label={stamp.label}
        data-tip={stamp.label}
        disabled={draft.board.cards.is_empty()}
        on.click={draft.redraw(stamp.drawing())}
      >
        <Doodle drawing={stamp.drawing()}/>
      </button>
    }
  </div>
}
