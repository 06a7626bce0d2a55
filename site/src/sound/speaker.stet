// Plays the synthesized notes through the browser.
import browser
import ./synthesis
import ./tuning { Note }

pub port Speaker {
  // `pan` is from -1 for the far left to 1 for the far right.
  play(note: Note, pan: F64)
}

pub data BrowserSpeaker {}

pub BrowserSpeaker is Speaker {
  fn play(self, note: Note, pan: F64) { play_in_studio(note, pan) }
}

// A browser allows sound only after a click or a key press, so this is made for the first note.
var studio: Studio? = none

fn play_in_studio(note: Note, pan: F64) {
  if @studio is none and window.supports("AudioContext") { @studio = Studio() }
  if edit @studio is some(studio) { studio.play(note, pan) }
}

type Studio { context: AudioContext, input: GainNode, strikes: Map<Note, AudioBuffer> = Map() }

fn Studio.new() -> Studio {
  context = AudioContext()
  rate = context.sample_rate
  input = GainNode(context, gain: 0.55)
  hall = ConvolverNode(
    context,
    buffer: buffer_of([synthesis.echo(1, rate), synthesis.echo(2, rate)], rate),
  )
  hall_volume = GainNode(context, gain: 0.35)

  // A dozen notes may be ringing at once, which would clip without this.
  limiter = DynamicsCompressorNode(context, threshold: -12, knee: 10, ratio: 12)

  input.connect(limiter)
  input.connect(hall)
  hall.connect(hall_volume)
  hall_volume.connect(limiter)
  limiter.connect(context.destination)
  Studio { context, input }
}

fn Studio.play(edit self, note: Note, pan: F64) {
  if @context.state != :running { wake(@context) }
  rate = @context.sample_rate
  if not @strikes.has(note) {
    @strikes[note] = buffer_of([synthesis.strike(note, rate)], rate)
  }

  source = AudioBufferSourceNode(@context, buffer: @strikes.get(note))
  panner = StereoPannerNode(@context, pan: pan)
  source.connect(panner)
  panner.connect(@input)
  source.start()
}

// A phone suspends a page's sound for a call, or while another app is in front.
action wake(context: AudioContext) {
  overlap if running

  await context.resume() catch e { Log.line("the sound couldn't be resumed: {e}") }
}

fn buffer_of(channels: [List<F32>], sample_rate: F64) -> AudioBuffer {
  buffer = AudioBuffer(
    length: channels[0].size,
    number_of_channels: channels.size,
    sample_rate: sample_rate,
  )
  for index, samples in channels { buffer.copy_to_channel(samples, index) }
  buffer
}
