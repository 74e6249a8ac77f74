import ./rules/order { Stars, most_stars }

pub view StarRow(stars: Stars) {
  <span class="stars" role="img" aria-label={stars.with_noun("star", "stars")}>
    for i in 0..most_stars { <span class.earned={i < stars}>"★"</span> }
  </span>
}
