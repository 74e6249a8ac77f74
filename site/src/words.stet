// What the page says about orders, wishes, coins and times, on the ticket and at the market.
import ./rules/batch { ticks_a_second }
import ./rules/order { Measure, Order, Wish, amount_of }
import ./rules/score { Score }
import ./rules/texture { Texture }

pub table who_ordered(order: Order) -> Str {
  :first_taste => "Little Wren"
  :hoarfrost   => "The skating club"
  :pebbles     => "Mr. Otterby"
  :boulders    => "Dr. Flint, geologist"
  :teardrop    => "A sad poet"
  :sugared     => "Aunt Marzipan"
  :solitaire   => "A nervous suitor"
  :chandelier  => "The Grand Hotel"
}

pub table request_of(order: Order) -> Str {
  :first_taste => "Any kind, please, as long as there’s lots!"
  :hoarfrost   => "All crunch, like a twig on a January morning."
  :pebbles     => "Smooth, please. Grit gets in my teeth."
  :boulders    => "I want specimens, and none of your gravel."
  :teardrop    => "Heavy at the bottom, like my heart."
  :sugared     => "Big jewels, dear, with sugar on top."
  :solitaire   => "One enormous stone. She has to say yes."
  :chandelier  => "It must be seen from across the ballroom."
}

pub table thanks_for(order: Order) -> Str {
  :first_taste => "It’s bigger than my hand!"
  :hoarfrost   => "We can hear it crunch from across the pond."
  :pebbles     => "Not a speck. Marvelous."
  :boulders    => "Monoclinic, and delicious."
  :teardrop    => "Oh dear. I feel almost cheerful."
  :sugared     => "Too pretty to eat, but I shall manage."
  :solitaire   => "She said yes! Then she bit it."
  :chandelier  => "We are having the ceiling reinforced."
}

pub table tip_for(order: Order) -> Str {
  :first_taste => "Dip while the syrup is cool or cold, and lift before it turns warm."
  :hoarfrost   => "Cold syrup showers the string with seeds. Stay out of the warm, and Snap off a large crystal."
  :pebbles     => "Grow it, then dip for about a second while the syrup is warm."
  :boulders    => "Frost smothers big crystals. Rinse it off in every warm spell."
  :teardrop    => "A short press dips only the tip. Keep them coming while it’s cool."
  :sugared     => "Grow the large ones first, and finish with cold dips."
  :solitaire   => "Longer warm dips thin out its rivals. Watch the string’s heat."
  :chandelier  => "Syrup thins as the candy grows, so cool spells get shorter."
}

pub table label_of(measure: Measure) -> Str {
  :grains      => "Grains"
  :tiny        => "Tiny crystals"
  :large       => "Large crystals"
  :biggest     => "Biggest crystal"
  :percent_low => "In the lower half"
}

fn figure(measure: Measure, amount: Int) -> Text {
  if measure == :percent_low { "{amount}%" } else { amount.with_commas() }
}

pub fn progress_of(wish: Wish, texture: Texture) -> Text {
  figure(wish.measure(), amount_of(wish.measure(), texture))
}

pub fn target_of(wish: Wish) -> Text {
  match wish {
    :at_least(measure, least) => "{figure(measure, least)} or more"
    :at_most(_, 0) => "none"
    :at_most(measure, most) => "{figure(measure, most)} or fewer"
  }
}

pub fn coins(count: Int) -> Text { count.with_noun("coin", "coins") }

pub fn best_takings(best: Score?) -> Text {
  score = best else return "No best takings yet."
  "Best takings: {coins(score.takings)}, on day {score.day}."
}

pub fn minutes_and_seconds(seconds: Int) -> Text { "{seconds / 60}:{(seconds % 60).zero_pad(2)}" }

// This is rounded up, so that it only reads 0:00 once the time has gone.
pub fn time_left(ticks: Int) -> Text { minutes_and_seconds(ticks.ceil_div(ticks_a_second)) }

expect minutes_and_seconds(65) == "1:05"
expect [0, 1, 20, 21].map(time_left) == ["0:00", "0:01", "0:01", "0:02"]
expect target_of(:at_most(:large, 0)) == "none"
expect target_of(:at_least(:percent_low, 80)) == "80% or more"
expect progress_of(:at_least(:percent_low, 80), Texture { grains: 8, low_grains: 6 }) == "75%"
