import ./words

pub view Coins(count: Int) {
  <b class="coins" role="img" aria-label={words.coins(count)}>{count.with_commas()}</b>
}
