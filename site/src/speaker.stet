// Where the kitchen's tones are played. It's a port, so that a test can listen.
import browser

// A tone fades away over its seconds, and meanwhile bends to a multiple of its pitch.
pub data Tone { pitch: F64, loudness: F64, seconds: F64, bend: F64, delay: F64 }

pub port Speaker {
  // Asks the browser to allow sound.
  wake() within forever -> allowed | refused
  is_awake() -> Bool
  play(tone: Tone)
}

var audio: AudioContext? = none

pub data BrowserSpeaker {}

pub BrowserSpeaker is Speaker {
  fn wake(self) -> Speaker.wake {
    if speaker.audio is none and window.supports("AudioContext") { speaker.audio = AudioContext() }
    context = speaker.audio else return :refused
    await context.resume() catch _ { return :refused }
    :allowed
  }

  fn is_awake(self) -> Bool { speaker.audio is some(context) and context.state == :running }

  fn play(self, tone: Tone) {
    context = speaker.audio else return
    start = context.current_time + tone.delay
    end = start + tone.seconds
    wave = OscillatorNode(context, type: :sine)
    wave.frequency.set_value_at_time(tone.pitch, start)
    wave.frequency.exponential_ramp_to_value_at_time(tone.pitch * tone.bend, end)
    volume = GainNode(context, gain: 0.0)
    volume.gain.set_value_at_time(0.0, start)
    volume.gain.linear_ramp_to_value_at_time(tone.loudness, start + 0.006)
    volume.gain.exponential_ramp_to_value_at_time(0.0005, end)
    wave.connect(volume)
    volume.connect(context.destination)
    wave.start(start)
    wave.stop(end)
  }
}
