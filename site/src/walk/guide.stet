// The panel that says where the visitor is, and offers to lead them on.
import icons { Icon }
import ../rules/garden { Garden }
import ../rules/guide
import ../rules/hunt { Hunt }
import ./scroller { Scroller }

pub view Guide(garden: Garden, hunt: Hunt, on.lead) {
  live guidance = guide.guidance(garden, hunt)

  <footer class="guide glass">
    <Scroller>
      <h1>
        for row, line in @guidance.title.lines() key row { <span dir="auto">{line}<br/></span> }
      </h1>
      if not @guidance.words.is_empty() { <blockquote dir="auto">{@guidance.words}</blockquote> }
      <p>{@guidance.detail}</p>
    </Scroller>
    if hunt.has_found_all(garden) {
      <a class="invitation" href="#">"Hide a message of your own"</a>
    } else {
      <button on.click={on.lead()}><Icon name={icons.footprints}/>"Lead me there"</button>
    }
  </footer>
}
