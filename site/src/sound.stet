// The rush of a flood, a rising note for each unit, and a chime when a village moves.
import browser
import random
import storage
import ./rules/game { Change }
import ./session

live muted = storage.slot("muted", false)
pub live is_muted = @muted.value

pub fn toggle() {
  @muted.set(not @is_muted)
  wake()
}

pub data Speaker { context: AudioContext, rush: GainNode }

var speaker: Speaker? = none

// A browser allows sound only after a press, so every press calls this.
pub action wake() {
  restart if running

  if @is_muted or not window.supports("AudioContext") { return }
  if @speaker is some(made) {
    // A phone suspends the sound for a call. The game is just as playable if it won't resume.
    if made.context.state == :suspended {
      await made.context.resume() catch _ {}
    }
  } else {
    context = AudioContext()
    @speaker = Speaker { context, rush: start_rush(context) }
  }
}

// Muffled noise plays all the time, and this returns its volume control, turned right down.
fn start_rush(context: AudioContext) -> GainNode {
  var rng = random.new(1)
  buffer = AudioBuffer(length: 44_100, sample_rate: 22_050)
  buffer.copy_to_channel(List.filled_by(44_100, _ => F32(2.0 * rng.float() - 1.0)), 0)
  noise = AudioBufferSourceNode(context, buffer: buffer, loop_value: true)
  muffle = BiquadFilterNode(context, type: :lowpass, frequency: 700)
  volume = GainNode(context, gain: 0)
  noise.connect(muffle)
  muffle.connect(volume)
  volume.connect(context.destination)
  noise.start()
  volume
}

// Everything that's heard goes through here, so that tests can listen. Times are in seconds.
pub port Sounding {
  ring(speaker: Speaker, frequency: F64, loudness: F64, length: F64, delay: F64)
  rush(speaker: Speaker, loudness: F64)
}

pub data WebSounding {}

pub WebSounding is Sounding {
  fn ring(self, speaker: Speaker, frequency: F64, loudness: F64, length: F64, delay: F64) {
    context = speaker.context
    start = context.current_time + delay
    tone = OscillatorNode(context, frequency: frequency, type: :triangle)
    volume = GainNode(context, gain: loudness)
    volume.gain.set_value_at_time(loudness, start)
    volume.gain.exponential_ramp_to_value_at_time(0.001, start + length)
    tone.connect(volume)
    volume.connect(context.destination)
    tone.start(start)
    tone.stop(start + length)
  }

  fn rush(self, speaker: Speaker, loudness: F64) {
    speaker.rush.gain.set_target_at_time(loudness, speaker.context.current_time, 0.2)
  }
}

fn ring(frequency: F64, loudness: F64, length: F64, delay: F64 = 0.0) {
  if @is_muted { return }
  Sounding.ring(@speaker else return, frequency, loudness, length, delay)
}

live highest_surge = session.game.surges.map(surge => Int(surge.height)).max() else 0
live rush_level = if session.is_running and not @is_muted { @highest_surge } else { 0 }
live released = session.game.dam.released
live event_count = session.game.events.size

task set_rush {
  restart on @rush_level

  Sounding.rush(@speaker else return, 0.07 * F64(@rush_level).sqrt())
}

// The notes climb in whole tones, so a flood can be counted by ear.
task count_units {
  restart on session.round

  loop {
    heard = @released
    await until @released != heard
    if @released > heard {
      ring(196.0 * (F64(session.game.dam.spent) / 6.0).exp2(), 0.07, 0.16)
    }
  }
}

// The news that a game comes with is old, and so is what's left after going back.
task announce {
  restart on session.round

  loop {
    heard = @event_count
    await until @event_count != heard
    for i in heard..@event_count { chime(session.game.events[i].change) }
  }
}

fn chime(change: Change) {
  match change {
    :cut(_) => ring(73.4, 0.35, 0.9)
    :moved(village, country) if session.game.valley.villages[village].wish == country => {
      for i, note in [523.3, 659.3, 784.0] { ring(note, 0.1, 0.9, delay: 0.11 * F64(i)) }
    }
    :moved(_, _) => {
      for i, note in [311.1, 233.1] { ring(note, 0.12, 0.8, delay: 0.2 * F64(i)) }
    }
  }
}
