// Plays the synthesizer's sounds. It's a port, so that a test can hear what the page plays.
import browser
import ./synth { Sound, render, sample_rate }

pub port Speaker {
  // A browser allows sound only once this has been called during a click or a key press.
  wake()
  is_waking() -> Bool
  play(sound: Sound, delay: Duration)

  // Stops every sound that's playing or due.
  hush()
}

pub data WebAudio {}

pub WebAudio is Speaker {
  fn wake(self) { wake_audio() }
  fn is_waking(self) -> Bool { wake_audio.running }
  fn play(self, sound: Sound, delay: Duration) { schedule(sound, delay) }
  fn hush(self) { fade_out() }
}

var audio: AudioContext? = none

// Every sound goes through this, so that they can all be faded out at once.
var mixer: GainNode? = none
var last_was_fanfare = false

action wake_audio() {
  restart if running

  if @audio is none and window.supports("AudioContext") { @audio = AudioContext() }
  context = @audio else return

  // A phone suspends a page's sound during a call. If it won't resume yet, the next press tries
  // again.
  if context.state != :running {
    await context.resume() catch _ { return }
  }
}

fn schedule(sound: Sound, delay: Duration) {
  context = @audio else return

  // A suspended context's clock stands still, so what it's sent would all sound at once when it
  // resumed.
  if context.state != :running { return }

  // A fanfare is long, so it gives way to whatever comes next.
  if @last_was_fanfare { fade_out() }
  @last_was_fanfare = sound is :fanfare(_)

  start = context.current_time + F64(max(0, delay.ms())) / 1000.0
  samples = render(sound)
  buffer = context.create_buffer(1, samples.size, sample_rate)
  buffer.copy_to_channel(samples, 0)
  source = AudioBufferSourceNode(context, buffer: buffer)
  source.connect(mixer_for(context))
  source.start(start)
}

fn mixer_for(context: AudioContext) -> GainNode {
  if @mixer is some(existing) { return existing }
  made = GainNode(context)
  made.connect(context.destination)
  @mixer = made
  made
}

// The old mixer stays silent for good, and the next sound gets a new one.
fn fade_out() {
  fading = @mixer.take() else return
  fading.gain.set_target_at_time(0, fading.context.current_time, 0.008)
}
