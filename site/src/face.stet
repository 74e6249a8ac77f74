// A customer's face, which is put together from their looks.
import random

pub type Mood = hopeful | delighted | impatient

const skins: [Literal; 5] = ["#fbd9bd", "#efbd94", "#d59a6a", "#a96f45", "#7c4d2e"]
const hair_colors: [Literal; 6] = ["#2d2027", "#5b3520", "#b5542a", "#e2b44c", "#a9a6b0", "#6d3d8f"]

// What's drawn behind the head, and then in front of it.
const hairdos: [(Str, Str); 5] = [
  ("", "M9 19Q8 6 20 6T31 19Q28 12 23 11Q17 15 11 14Z"),
  ("M7 33V18a13 13 0 0 1 26 0V33Z", "M9 19Q9 7 20 7T31 19Q23 16 20 11Q17 16 9 19Z"),
  ("M15 6a5 5 0 1 1 10 0a5 5 0 1 1 -10 0", "M9 19Q9 7 20 7T31 19Q29 12 20 12T9 19Z"),
  (
    "M8 24Q1 19 6 13Q5 5 13 5Q20 -1 27 5Q35 5 34 13Q39 19 32 24Z",
    "M10 15Q12 7 20 7T30 15Q20 10 10 15Z",
  ),
  ("", "M4 15Q4 12 11 12L12 3H28L29 12Q36 12 36 15Z"),
]

table mouth_of(mood: Mood) -> Str {
  :hopeful   => "M16.5 25.5Q20 28 23.5 25.5Q20 27.5 16.5 25.5Z"
  :delighted => "M15.5 24.5H24.5Q24 29 20 29T15.5 24.5Z"
  :impatient => "M16.5 27.5Q20 24.5 23.5 27.5Q20 25 16.5 27.5Z"
}

data Features { skin: Literal, hair_color: Literal, hairdo: Int, coat_hue: Int, has_glasses: Bool }

fn features_of(looks: u16) -> Features {
  var rng = random.new(looks)
  Features {
    skin: skins[rng.below(skins.size)],
    hair_color: hair_colors[rng.below(hair_colors.size)],
    hairdo: rng.below(hairdos.size),
    coat_hue: rng.below(360),
    has_glasses: rng.chance(0.3),
  }
}

pub view Face(looks: u16, mood: Mood) {
  live features = features_of(looks)

  <svg class="face" viewBox="0 0 40 40" role="img" aria-label="They look {mood.name}">
    <path d={hairdos[@features.hairdo].0} fill={@features.hair_color}/>
    <path d="M5 40Q6 30 20 30T35 40Z" fill="hsl({@features.coat_hue} 50% 48%)"/>
    <ellipse cx="20" cy="20" rx="11" ry="12" fill={@features.skin}/>
    <path d={hairdos[@features.hairdo].1} fill={@features.hair_color}/>
    for x in [15, 25] {
      <circle cx={x} cy="20" r="1.4" fill="#2d1620"/>
      <circle cx={x + (x - 20) / 2} cy="24" r="2" fill="#f0526044"/>
      if @features.has_glasses {
        <circle cx={x} cy="20" r="4" fill="#ffffff30" stroke="#2d1620" stroke-width="0.8"/>
      }
    }
    <path d={mouth_of(mood)} fill="#6b1f2a" stroke="#6b1f2a" stroke-linejoin="round"/>
  </svg>
}
