import ./listening { level_at }
import ./voices { sample_rate }

test "the engine drones on its note" {
  engine = Engine { hertz: 55.0 }
  samples =
    List.filled_by(sample_rate, at => engine.drone(2.0 + F64(at) / F64(sample_rate)) / engine_level)
  expect level_at(samples, 55.0) > 0.8 and level_at(samples, 62.0) < 0.05
}
