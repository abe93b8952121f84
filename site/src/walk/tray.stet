// What has been found, and the buttons for the chimes and for editing.
import icons { Icon }
import router
import widgets/dialog
import ../doodle { Face }
import ../maker/draft
import ../rules/editing { Pencil }
import ../rules/secret { Clue, Secret }
import ./chime

pub view Tray(secret: Secret, found: Int, pencil: Pencil?, on.choose: Size) {
  fn edit_garden() {
    if draft.is_only_the_sample() or await ask_to_replace() {
      draft.adopt(secret)
      router.push("#")
    }
  }

  <nav class="glass" aria-label="What you’ve found">
    <Finds clues={secret.clues} found={found} on.choose={on.choose(value)}/>
    <button
      class="ghost icon"
      aria-label="Chimes"
      aria-pressed={chime.is_on}
      on.click={chime.toggle()}
    >
      <Icon name={if chime.is_on { icons.volume_2 } else { icons.volume_x }}/>
    </button>
    if pencil is some(:back_to_editing) {
      <a class="back button ghost" href="#" aria-label="Back to editing">
        <Icon name={icons.pencil}/><span>"Back to editing"</span>
      </a>
    } else if pencil is some(:edit_this_garden) {
      <button class="back ghost" aria-label="Edit this garden" on.click={await edit_garden()}>
        <Icon name={icons.pencil}/><span>"Edit this garden"</span>
      </button>
    }
  </nav>
}

fn ask_to_replace() -> Bool {
  await dialog.confirm(
    "Replace your draft?",
    detail: "This garden will take its place, and your draft will be lost. Links that you’ve "
      + "already copied still work.",
    accept: "Replace it",
    is_destructive: true,
  )
}

view Finds(clues: [Clue], found: Int, on.choose: Size) {
  for picture in 0..=clues.size {
    if picture >= found {
      <span class="find unfound" role="img" aria-label="Not found yet">"?"</span>
    } else if clues.get(picture) is some(clue) {
      <button
        class="find ghost"
        aria-label="Go back to clue {picture + 1}{if clue.words.is_empty() { "" } else { ": {clue.words}" }}"
        on.click={on.choose(picture)}
      >
        <Face clue={clue}/>
      </button>
    } else {
      <button class="find ghost" aria-label="Go back to the message" on.click={on.choose(picture)}>
        "★"
      </button>
    }
  }
}
