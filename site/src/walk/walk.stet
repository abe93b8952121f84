// The screen for someone who has opened a link.
import widgets/dialog
import ../plan { Plan }
import ../rules/editing
import ../rules/secret { Secret }
import ./guide { Guide }
import ./keys
import ./tray { Tray }
import ./trial
import ./viewport { Viewport }
import ./visiting
import ./welcome { Welcome }

// `is_own` is true if the garden is this browser's draft.
pub view Walk(secret: Secret, is_own: Bool) {
  live visit = visiting.visit(secret)
  live held_keys = keys.held()
  live found = @visit.hunt.found
  live pencil = editing.pencil_for(@visit.hunt.has_found_all(@visit.garden), is_own, trial.is_on)

  <main
    class="walk stage dark"
    tabindex="-1"
    on.keydown={@held_keys.press(event)}
    on.keyup={@held_keys.release(event)}
  >
    <Viewport visit={@visit} held_keys={@held_keys}/>
    if @visit.has_entered {
      <Plan grounds={@visit.garden.grounds} known={@found} visitor={@visit.hunt.pose}/>
      <Tray secret={secret} found={@found} pencil={@pencil} on.choose={@visit.lead_to(value)}/>
      <Guide garden={@visit.garden} hunt={@visit.hunt} on.lead={@visit.lead_to(@found)}/>
    } else {
      <Welcome
        to={secret.to}
        from={secret.from}
        picture_count={@visit.garden.pictures.size}
        is_returning={@visit.earlier_finds > 0}
        on.enter={@visit.enter()}
        on.start_again={@visit.start_again()}
      />
    }
    <dialog.ConfirmDialog/>
  </main>
}
