fn component(growth: F64, turn: F64) -> Component {
  Component { mode: Mode { growth, turn }, log_amplitude: 0.0, phase: 0.0, strength: 1.0 }
}

test "tones may share one rate, but are refused if a float can't tell either of them apart" {
  components = [component(0.0, 0.0), each(component(1e-20, 0.0), component(0.0, 1e-20))]
  expect tones_of(components, 1.0, 0).size == 2
  expect tones_of(components, 1e308, 0) fails :out_of_range
}
