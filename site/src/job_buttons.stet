// The buttons that the ticket and the stall both have.
import icons { Icon }
import ./kitchen
import ./shop

// Where a small window makes them low, they take their height from `--button`.
pub view JobButtons(is_compact: Bool = false) {
  <div class="job-buttons" class.compact={is_compact} class.roomy={not is_compact}>
    <SnapButton/>
    <button class="icon" aria-label="Start over" data-tip="Start over" on.click={shop.start_over()}>
      <Icon name={icons.rotate_ccw}/>
    </button>
    <button aria-label="Orders" on.click={shop.open(:order_book)}>
      <Icon name={icons.book_open}/><span class="wide-only">"Orders"</span>
    </button>
  </div>
}

view SnapButton() {
  <button
    class="snap"
    aria-label="Snap"
    aria-keyshortcuts="X"
    data-tip="Break off the biggest crystal. It counts as dropped, so unless it’s tiny, it costs the “Drop only tiny ones” star, or the market’s tip."
    data-tip-keys="X"
    disabled={not kitchen.can_snap}
    on.click={kitchen.snap()}
  >
    "Snap" <kbd>"X"</kbd>
  </button>
}
