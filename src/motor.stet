// The engine's drone: a low, reedy note that throbs four times a second. Times are in seconds.
import math { tau }
import ./sines { Sine, Stereo, on_circle }

// One of the engine's sine waves. It slips by `drift` radians a second against its multiple of the
// note, and its level rises and falls by the share `throb`.
data Tone { ratio: F64, drift: F64, level: F64, throb: F64 }

const tones = [
  Tone { ratio: 1.0, drift: 0.0, level: 0.9, throb: 1.0 / 9.0 },
  Tone { ratio: 2.0, drift: 0.9, level: 0.75 * 0.55, throb: 1.0 / 3.0 },
  Tone { ratio: 3.0, drift: 0.0, level: 0.75 * 0.35, throb: 1.0 / 3.0 },
  Tone { ratio: 4.0, drift: -1.3, level: 0.75 * 0.2, throb: 1.0 / 3.0 },
]

pub const engine_level = 0.17
const start_seconds = 2.0

pub data Engine { hertz: F64 }

fn Engine.angle(self, tone: Tone, time: F64) -> F64 {
  (tau * tone.ratio * @hertz + tone.drift) * time
}

pub fn volume_at(time: F64) -> F64 { engine_level * min(time / start_seconds, 1.0) }

// Its tones at one moment, without their throb. They're in both ears, and as good as never die
// away.
pub fn Engine.sines(self, time: F64, volume: F64) -> List<Sine> {
  tones.map(tone => Sine {
    hertz: tone.ratio * @hertz + tone.drift / tau,
    seconds: 1e6,
    point: on_circle(@angle(tone, time)).scale(volume * tone.level),
    share: Stereo { left: 1.0, right: 1.0 },
  })
}

pub fn Engine.drone(self, time: F64) -> F64 {
  throb = (tau * 4.0 * time).sin()
  var sum = 0.0
  for tone in tones {
    sum += tone.level * (1.0 + tone.throb * throb) * @angle(tone, time).sin()
  }

  volume_at(time) * sum
}
