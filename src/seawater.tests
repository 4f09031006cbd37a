test "the formulas give their published check values" {
  expect (lapse_rate(40, 40, 10_000) * 1e4).to_fixed(6) == "3.255976"
  expect theta_1968(40, 40, 10_000).to_fixed(5) == "36.89073"
}

test "θ is on the same scale as the readings" {
  expect theta(34.4, 5, 1000) == 4.9169
  expect theta(34.6, 3, 2000) == 2.8486
  expect theta(40, 39.9904, 10_000) == 36.8819  // The published check, divided by 1.00024.
}

test "at the surface, θ is the temperature" (salinity: Value, temperature: Value) {
  expect theta(salinity, temperature, 0) == temperature
}

test "any reading has a θ, near its temperature" (
  salinity: Value,
  temperature: Value,
  pressure: Pressure,
) {
  expect (theta(salinity, temperature, pressure) - temperature).abs() < 20
}
