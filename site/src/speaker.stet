// Plays the synthesizer's sounds. It's a port, so that a test can hear what the page plays.
import browser
import ./synth { Sound, render, sample_rate }

pub port Speaker {
  // A browser allows sound only once this has been called during a click or a key press.
  wake()
  is_waking() -> Bool
  play(sound: Sound, delay: Duration)
}

pub data WebAudio {}

pub WebAudio is Speaker {
  fn wake(self) { wake_audio() }
  fn is_waking(self) -> Bool { wake_audio.running }
  fn play(self, sound: Sound, delay: Duration) { schedule(sound, delay) }
}

var audio: AudioContext? = none

action wake_audio() {
  restart if running

  if @audio is none and window.supports("AudioContext") { @audio = AudioContext() }
  context = @audio else return

  // A phone suspends a page's sound during a call. If it won't resume yet, the next press tries
  // again.
  if context.state != :running {
    await context.resume() catch _ { return }
  }
}

fn schedule(sound: Sound, delay: Duration) {
  context = @audio else return

  // A suspended context's clock stands still, so what it's sent would all sound at once when it
  // resumed.
  if context.state != :running { return }

  start = context.current_time + F64(max(0, delay.ms())) / 1000.0
  samples = render(sound)
  buffer = context.create_buffer(1, samples.size, sample_rate)
  buffer.copy_to_channel(samples, 0)
  source = AudioBufferSourceNode(context, buffer: buffer)
  source.connect(context.destination)
  source.start(start)
}
