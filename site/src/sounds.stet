// The page's sounds, which are made as they're needed.
import browser
import math { tau }
import random
import storage

import ./rules/grading { Score }

const sample_rate = 22_050
const volume = 0.25

live saved_is_on = storage.slot("sound", true)
pub live is_on = @saved_is_on.value

// A browser allows sound only after a press, so this is made for the first one.
var audio: AudioContext? = none

pub fn toggle() { @saved_is_on.set(not @is_on) }

// Salt hisses and spits as it hits the fire.
pub fn crackle(seed: Int) {
  var rng = random.new(seed), hiss = 0.0, spit = 0.0, samples = List<F32>()
  for i in 0..sample_rate {
    seconds = F64(i) / sample_rate
    hiss += 0.3 * (rng.float() - 0.5 - hiss)
    spit = if rng.chance(0.002) { 2.0 * rng.float() - 1.0 } else { -0.85 * spit }
    samples.push(F32(volume * (hiss + spit) * min(1.0, 20.0 * seconds) * (1.0 - seconds).powi(2)))
  }

  play(samples, 0.0)
}

// Each pot is tapped in turn. A good one rings high and long, and a spoiled one thuds.
pub fn ring(scores: [Score]) {
  for place, score in scores {
    pitch = [196.0, 262.0, 330.0, 392.0, 523.0, 659.0][score / 20]
    damping = 24.0 - 0.18 * F64(score)
    samples = List.filled_by(sample_rate, i => {
      seconds = F64(i) / sample_rate
      wave = (tau * pitch * seconds).sin() + 0.3 * (tau * 2.76 * pitch * seconds).sin()
      F32(0.4 * volume * wave * (-damping * seconds).exp())
    })

    play(samples, 0.3 + 0.16 * F64(place))
  }
}

fn play(samples: [F32], delay_seconds: F64) {
  if not @is_on { return }
  if @audio is none and window.supports("AudioContext") { @audio = AudioContext() }
  context = @audio else return
  buffer = context.create_buffer(1, samples.size, sample_rate)
  buffer.copy_to_channel(samples, 0)
  source = AudioBufferSourceNode(context, buffer: buffer)
  source.connect(context.destination)
  source.start(context.current_time + delay_seconds)
}
