// One stick, held up to the light.
import browser
import ./modal { Modal }
import ./picture/portrait
import ./rules/order { most_stars }
import ./rules/stick { Stick }
import ./rules/texture { dropped_only_tiny }
import ./shop
import ./stars { StarRow }
import ./stove
import ./words

// A stick that has just come off the stove.
pub view ServedStick(stick: Stick) {
  <Showcase stick={stick}>
    <button class="primary" autofocus on.click={shop.close()}>
      if stick.order is none {
        "Back to the stove"
      } else if stove.job is :order(_) {
        "Next order"
      } else {
        "All filled! Play freely"
      }
    </button>
    if stick.order is some(order) and stick.stars < most_stars {
      <button on.click={shop.choose(:job(:order(order)))}>"Try it again"</button>
    }
  </Showcase>
}

// A stick whose jar has been opened.
pub view ShelvedStick(shelf_key: Str, stick: Stick) {
  <Showcase stick={stick}>
    <button class="primary" autofocus on.click={shop.close()}>"Put it back"</button>
    <button on.click={shop.eat(shelf_key, stick)}>"Eat it"</button>
  </Showcase>
}

// The children are its buttons.
view Showcase(stick: Stick, children: view()) {
  <Modal class="showcase" aria-label={stick.title()}>
    <canvas
      role="img"
      aria-label="The candy"
      on.mount={await portrait.sparkle(element, stick.gems, stick.flavor.hue)}
    ></canvas>
    <div class="details">
      <h2>{stick.title()}</h2>
      <Verdict stick={stick}/>
      if stick.receipt is some(receipt) {
        <p class="sold">"Sold on market day {receipt.day} for {words.coins(receipt.coins)}."</p>
      }
      <dl>
        <div><dt>"Grains"</dt><dd>{stick.grains().with_commas()}</dd></div>
        <div><dt>"Crystals"</dt><dd>{stick.gems.size}</dd></div>
        <div><dt>"Biggest"</dt><dd>{stick.biggest().with_commas()}</dd></div>
        <div><dt>"Time"</dt><dd>{words.minutes_and_seconds(stick.seconds)}</dd></div>
      </dl>
      <footer>children()</footer>
    </div>
  </Modal>
}

view Verdict(stick: Stick) {
  order = stick.order else return

  <StarRow stars={stick.stars}/>
  <blockquote>"“{words.thanks_for(order)}” " <cite>{words.who_ordered(order)}</cite></blockquote>
  <ul>
    <li>"Filled the order"</li>
    <li class.missed={not order.is_in_time(stick.seconds)}>
      "Done within {words.minutes_and_seconds(order.par)}"
    </li>
    <li class.missed={not dropped_only_tiny(stick.worst_drop)}>"Dropped only tiny ones"</li>
  </ul>
}
