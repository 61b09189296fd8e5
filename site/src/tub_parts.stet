// What every screen that shows a tub says about it.
import icons { Icon }
import ../../src/tubs { Tub }

pub view Badges(tub: Tub) {
  <div class="badges">
    if tub.card.printed.is_empty() {
      <span class="badge warning"><Icon name={icons.flag}/>"Needs its first card"</span>
    } else if tub.card.corrections.is_empty() {
      <span class="badge success"><Icon name={icons.check}/>"Ready"</span>
    } else {
      <span class="badge warning">
        <Icon name={icons.flag}/>
        "{tub.card.corrections.size.with_noun("line", "lines")} to fix"
      </span>
    }
  </div>
}
