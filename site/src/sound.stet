// The kitchen's sounds, which are all made from plain tones.
import ./saved
import ./speaker { Speaker, Tone }

// Any notes of a pentatonic scale sound well together. These are semitones above its first.
const scale = [0, 2, 4, 7, 9, 12, 14, 16]

// A browser allows sound once a key or the mouse is pressed, or once a finger is lifted.
pub action wake() {
  restart if running

  _ = await Speaker.wake()
}

pub fn play(pitch: F64, loudness: F64, seconds: F64, bend: F64 = 1.0, delay: F64 = 0.0) {
  // A sleeping speaker would keep its tones, and play them all at once when it woke.
  claim before Speaker.play(_) { last Speaker.is_awake returned true }

  if saved.settings.has_sound and Speaker.is_awake() {
    Speaker.play(Tone { pitch, loudness, seconds, bend, delay })
  }
}

fn note(index: Int) -> F64 { 523.25 * F64(2.0).pow(F64(scale[index % scale.size]) / 12.0) }

pub fn splash() { play(170.0, 0.12, 0.16, bend: 2.4) }
pub fn fizz() { play(1100.0, 0.018, 0.07, bend: 1.8) }

// Each crystal has its own note as it's seeded.
pub fn chime(crystal: Int) { play(2.0 * note(crystal * 5), 0.02, 0.5) }

// A bigger piece has a lower voice.
pub fn plunk(grains: Int) {
  play(120.0 + 1800.0 / F64(grains).sqrt(), 0.14, 0.35, bend: 0.5)
}

// A few clicks, too short to have a pitch.
pub fn crack() {
  for i, pitch in [3100.0, 1700.0, 2400.0] {
    play(pitch, 0.13, 0.03, bend: 0.2, delay: 0.014 * F64(i))
  }
}

pub fn warn() {
  for i in 0..2 { play(440.0, 0.08, 0.1, delay: 0.12 * F64(i)) }
}

pub fn bell() { play(note(5), 0.09, 0.9) }

// The drawer clunks, and then its bell rings twice.
pub fn till() {
  play(140.0, 0.14, 0.08, bend: 0.6)
  for i in 0..2 {
    play(4.0 * note(3 * i), 0.07, 0.9, delay: 0.08 + 0.09 * F64(i))
  }
}

pub fn fanfare(stars: Int) {
  for i in 0..3 + stars { play(note(i), 0.08, 0.8, delay: 0.09 * F64(i)) }
}
