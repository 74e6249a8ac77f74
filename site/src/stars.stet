import ./rules/order { Stars }

pub view StarRow(stars: Stars) {
  <span class="stars" role="img" aria-label={stars.with_noun("star", "stars")}>
    for i in 0..3 { <span class.earned={i < stars}>"★"</span> }
  </span>
}
