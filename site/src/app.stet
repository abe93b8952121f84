// A garden is all in the part of its link after the #, which a browser never sends to a server.
import router
import site
import widgets/dialog
import ./maker/draft
import ./maker/maker { Maker }
import ./rules/link
import ./walk/walk { Walk }

const config = site.Config { base: "./" }

// A garden is only forgotten once its sender has said yes.
claim before draft.forget() { dialog.confirm returned true }

// A link only takes a draft's place after a yes, unless that draft is just the untouched sample.
claim before draft.adopt(_) {
  dialog.confirm returned true or draft.is_only_the_sample returned true
}

// Otherwise a draft is only replaced by what another tab has saved, or by being forgotten.
claim never uses draft.replace_with except [draft.adopt, draft.load, draft.forget]

view Page() {
  live destination = link.destination_of(router.url)

  match @destination {
    :maker => <Maker/>
    :walk(code, secret) => <Walk key={code} secret={secret} is_own={secret == draft.secret}/>
    :damaged => <DamagedLink/>
  }
}

view DamagedLink() {
  <main class="damaged dark">
    <p class="eyebrow">"Stand Exactly Here"</p>
    <h1>"This link has lost some scraps"</h1>
    <p>"It was cut short or changed on its way. Ask whoever sent it to send all of it again."</p>
    <a class="button primary" href="#">"Make a garden of your own"</a>
  </main>
}
