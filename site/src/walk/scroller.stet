// Text that scrolls if it has to, and says so while there's more below.
import browser
import icons { Icon }

// A browser rounds these heights, so an overflow this small is none.
const rounding = 1.5

pub view Scroller(children: view()) {
  var has_more_above = false
  var has_more_below = false

  fn measure(frame: HTMLElement) {
    @has_more_above = frame.scroll_top > rounding
    @has_more_below = F64(frame.scroll_height - frame.client_height) - frame.scroll_top > rounding
  }

  fn watch(frame: HTMLElement) {
    observer = ResizeObserver(_ => measure(frame))
    observer.observe(frame)
    if frame.first_element_child is some(content) { observer.observe(content) }
    frame.on_scroll(_ => measure(frame))
  }

  <div class="scroller">
    <div
      class="frame"
      class.fades-above={@has_more_above}
      class.fades-below={@has_more_below}
      on.mount={watch(element)}
    >
      <div role="status">children()</div>
    </div>
    if @has_more_below {
      <span class="more" aria-hidden="true">
        "Scroll for more"<Icon name={icons.chevron_down}/>
      </span>
    }
  </div>
}
