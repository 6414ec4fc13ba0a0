// The badge beside an anchorage that's unchecked or retired.
import ../../src/anchorages { Status }

pub view StatusBadge(status: Status) {
  match status {
    :unchecked => <span class="badge warning beside">"Unchecked"</span>
    :retired => <span class="badge beside">"Retired"</span>
    :listed => {}
  }
}
