// How the string on the stove measures up, for the ticket and the stall.
import icons { Icon }
import ./rules/order { Measure, Wish, amount_of }
import ./rules/texture { large_from, tiny_below }
import ./stove
import ./words

// A compact list has no lines between its rows, and takes their height from `--wish`.
pub view Wishes(wishes: List<Wish>, is_compact: Bool = false) {
  <ul class="wishes" class.compact={is_compact} class.roomy={not is_compact}>
    for i, wish in wishes key i { <WishRow wish={wish}/> }
  </ul>
}

view WishRow(wish: Wish) {
  live is_met = wish.is_met(stove.texture)

  <li class.met={@is_met}>
    <span class="mark" role="img" aria-label={if @is_met { "Met" } else { "Not met" }}>
      <Icon name={if @is_met { icons.circle_check } else { icons.circle_dashed }}/>
    </span>
    <span>{words.label_of(wish.measure())} " " <small>{words.target_of(wish)}</small></span>
    <b>{words.progress_of(wish, stove.texture)}</b>
  </li>
}

// Free play has no wishes, so it has these in their place.
pub view Measures() {
  <ul class="wishes roomy">
    for measure in [Measure.grains, :tiny, :large, :biggest] {
      <li>{words.label_of(measure)} <b>{amount_of(measure, stove.texture).with_commas()}</b></li>
    }
  </ul>
}

pub view Sizes(...p) {
  <p ... class="sizes">"Tiny is under {tiny_below} grains. Large is {large_from} or more."</p>
}
