// Whether the walk on the screen was just begun with Try the walk. Anyone may have been handed the
// sender's browser, so a garden that's reached in any other way isn't a trial. Nothing is saved.
import router

pub var is_on = false

pub fn begin(code: Str) {
  router.push("#{code}")
  @is_on = true
}

// "popstate" follows a link, a pasted address, Back or Forward, but not `router.push`. A page
// that's left for another site may be brought back just as it was.
task end {
  loop {
    await Window.wait_for(["popstate", "pagehide"])
    @is_on = false
  }
}
