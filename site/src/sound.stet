// The engine, the tires and the notes, all made up on the spot with Web Audio.
import browser
import storage
import ./game { Game }
import ./tune

data Rig {
  context: AudioContext,
  engine: OscillatorNode,
  engine_volume: GainNode,
  tire_volume: GainNode,
}

// A browser allows sound only after a click or a key press, so this waits until it is wanted.
var rig: Rig? = none

live muted = storage.slot("dragon-muted", false)
pub live is_muted = @muted.value

pub fn toggle() {
  @muted.set(not @is_muted)
  prepare()
}

pub fn prepare() {
  if not @is_muted and @rig is none and window.supports("AudioContext") { @rig = build_rig() }
}

fn build_rig() -> Rig {
  context = AudioContext()
  engine = OscillatorNode(context, frequency: 50.0, type: :sawtooth)
  muffler = BiquadFilterNode(context, frequency: 380.0, type: :lowpass)
  engine_volume = GainNode(context, gain: 0.0)
  engine.connect(muffler).connect(engine_volume).connect(context.destination)
  engine.start()

  hiss = AudioBufferSourceNode(context, buffer: noise(), loop_value: true)
  squeal = BiquadFilterNode(context, frequency: 1500.0, q: 3.0, type: :bandpass)
  tire_volume = GainNode(context, gain: 0.0)
  hiss.connect(squeal).connect(tire_volume).connect(context.destination)
  hiss.start()

  Rig { context, engine, engine_volume, tire_volume }
}

fn noise() -> AudioBuffer {
  buffer = AudioBuffer(length: 44_100, sample_rate: 44_100)
  samples = Random.bytes(44_100).map(byte => F32(byte) / 128.0 - 1.0)
  buffer.copy_to_channel(Float32Array(samples), 0)
  buffer
}

// Makes the engine and the tires sound as the car is now.
pub fn follow(game: Game) {
  if @is_muted or game.phase != :driving { return hush() }
  parts = @rig else return
  car = game.lap.car
  glide(parts, parts.engine.frequency, 45.0 + car.speed * (0.2 + 0.05 * car.slide.abs()))
  glide(parts, parts.engine_volume.gain, 0.045)
  glide(parts, parts.tire_volume.gain, 0.07 * car.slide.abs() * min(car.speed / 200.0, 1.0))
}

pub fn hush() {
  parts = @rig else return
  glide(parts, parts.engine_volume.gain, 0.0)
  glide(parts, parts.tire_volume.gain, 0.0)
}

fn glide(parts: Rig, setting: AudioParam, goal: F64) {
  setting.set_target_at_time(goal, parts.context.current_time, 0.05)
}

// The note for the corner that has just been linked. The first stretch is a straight.
pub fn play_link(game: Game) {
  turns = game.lap.track.turns
  ring(tune.pitch_after(turns[..min(game.lap.progress.passed - 1, turns.size)]), 0.0)
}

pub fn play_finish() {
  for i, step in [5, 7, 8, 10] { ring(tune.pitch(step), 0.2 + 0.09 * F64(i)) }
}

fn ring(hertz: F64, delay: F64) {
  if @is_muted { return }
  context = (@rig else return).context
  start = context.current_time + delay
  tone = OscillatorNode(context, frequency: hertz, type: :triangle)
  volume = GainNode(context)
  volume.gain.set_value_at_time(0.16, start)
  volume.gain.exponential_ramp_to_value_at_time(0.001, start + 0.9)
  tone.connect(volume).connect(context.destination)
  tone.start(start)
  tone.stop(start + 0.9)
}
