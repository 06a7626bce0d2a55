// Plays the synthesized notes through the browser.
import browser
import ./synthesis
import ./tuning { Note }

const fade_seconds = 0.05

pub port Speaker {
  // `pan` is from -1 for the far left to 1 for the far right.
  play(note: Note, pan: F64)

  // Ends every note that has been played so far, with its echo.
  silence()
}

pub data BrowserSpeaker {}

pub BrowserSpeaker is Speaker {
  fn play(self, note: Note, pan: F64) { play_in_studio(note, pan) }

  fn silence(self) { silence_studio() }
}

// A browser allows sound only after a click or a key press, so this is made for the first note.
var studio: Studio? = none

fn play_in_studio(note: Note, pan: F64) {
  if @studio is none and window.supports("AudioContext") { @studio = Studio() }
  if edit @studio is some(studio) { studio.play(note, pan) }
}

fn silence_studio() {
  if edit @studio is some(studio) { studio.silence() }
}

type Studio {
  context: AudioContext,
  echo: AudioBuffer,
  room: Room? = none,
  strikes: Map<Note, AudioBuffer> = Map(),
}

fn Studio.new() -> Studio {
  context = AudioContext()
  rate = context.sample_rate
  Studio { context, echo: buffer_of([synthesis.echo(1, rate), synthesis.echo(2, rate)], rate) }
}

// All that a note passes through on its way out. An echo can't be taken back out of these nodes, so
// a room that has been silenced is never used again.
type Room { input: GainNode, output: GainNode }

fn Room.new(context: AudioContext, echo: AudioBuffer) -> Room {
  input = GainNode(context, gain: 0.55)
  hall = ConvolverNode(context, buffer: echo)
  hall_volume = GainNode(context, gain: 0.35)

  // A dozen notes may be ringing at once, which would clip without this.
  limiter = DynamicsCompressorNode(context, threshold: -12, knee: 10, ratio: 12)
  output = GainNode(context)

  input.connect(limiter)
  input.connect(hall)
  hall.connect(hall_volume)
  hall_volume.connect(limiter)
  limiter.connect(output)
  output.connect(context.destination)
  Room { input, output }
}

fn Studio.play(edit self, note: Note, pan: F64) {
  if @context.state != :running { wake(@context) }
  rate = @context.sample_rate
  if not @strikes.has(note) {
    @strikes[note] = buffer_of([synthesis.strike(note, rate)], rate)
  }

  room = @room else Room(@context, @echo)
  source = AudioBufferSourceNode(@context, buffer: @strikes.get(note))
  panner = StereoPannerNode(@context, pan: pan)
  source.connect(panner)
  panner.connect(room.input)
  source.start()
  @room = room
}

fn Studio.silence(edit self) {
  room = @room.take() else return

  // A sudden stop would click. But a fade that's begun while suspended would be heard on waking.
  (volume, now) = (room.output.gain, @context.current_time)
  if @context.state == :running {
    volume.set_value_at_time(1, now)
    volume.linear_ramp_to_value_at_time(0, now + fade_seconds)
  } else {
    volume.set_value_at_time(0, now)
  }
}

// A phone suspends a page's sound for a call, or while another app is in front.
action wake(context: AudioContext) {
  overlap if running

  await context.resume() catch e { Log.line("the sound couldn't be resumed: {e}") }
}

fn buffer_of(channels: [List<F32>], sample_rate: F64) -> AudioBuffer {
  buffer = AudioBuffer(
    length: channels[0].size,
    number_of_channels: channels.size,
    sample_rate: sample_rate,
  )
  for index, samples in channels { buffer.copy_to_channel(samples, index) }
  buffer
}
