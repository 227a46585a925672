// The toots, and the button that mutes them.
import browser
import storage
import ./rules/plant { Spring }
import ./rules/toots { pitch_of }

// A test can't hear, so it puts a fake here.
pub port Speaker {
  // Plays a note, which starts after that many seconds.
  toot(hertz: Int, delay: F64)
}

live muted = storage.slot("muted", false)
pub live is_muted = @muted.value

pub fn toggle_mute() { @muted.set(not @is_muted) }

pub fn play(spring: Spring, delay: F64 = 0.0) {
  if not @is_muted { Speaker.toot(pitch_of(spring), delay) }
}

pub fn play_fanfare() {
  tune = [Spring.pink, :violet, :blue, :green, :yellow, :blue, :yellow]
  for beat, spring in tune { play(spring, delay: 0.13 * F64(beat)) }
}

// Every note goes through this, so that many at once don't crackle.
var limiter: DynamicsCompressorNode? = none
var audio: AudioContext? = none

// A browser lets sound start only in a click or a key press, so each of those calls this.
pub fn wake() {
  if @audio is none and window.supports("AudioContext") {
    context = AudioContext()
    output = DynamicsCompressorNode(context)
    output.connect(context.destination)
    (@audio, @limiter) = (some(context), some(output))
  }

  if @audio is some(context) and context.state != :running { resume(context) }
}

action resume(context: AudioContext) {
  overlap if running

  await context.resume() catch _ {}
}

pub data BrowserSpeaker {}

pub BrowserSpeaker is Speaker {
  // A party blower's reed buzzes, and slides up to its note.
  fn toot(self, hertz: Int, delay: F64) {
    (some(context), some(output)) = (sound.audio, sound.limiter) else return

    // Notes that were queued while it's asleep would all blare out when it woke.
    if context.state != :running { return }
    start = context.current_time + delay
    reed = OscillatorNode(context, type: :sawtooth)
    reed.frequency.set_value_at_time(F64(hertz) * 0.85, start)
    reed.frequency.exponential_ramp_to_value_at_time(F64(hertz), start + 0.05)
    paper = BiquadFilterNode(context, type: :lowpass, frequency: F64(hertz) * 3.5)
    volume = GainNode(context, gain: 0.0)
    for (level, time) in [(0.0, 0.0), (0.12, 0.02), (0.09, 0.2), (0.0, 0.32)] {
      volume.gain.linear_ramp_to_value_at_time(level, start + time)
    }

    reed.connect(paper)
    paper.connect(volume)
    volume.connect(output)
    reed.start(start)
    reed.stop(start + 0.32)
  }
}
