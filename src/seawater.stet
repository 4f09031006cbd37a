// Potential temperature (θ), which is what water's temperature would be if it were brought to the
// surface without gaining or losing heat. The formulas are from Fofonoff and Millard (1983),
// "Algorithms for computation of fundamental properties of seawater", UNESCO paper 44.
import ./series { Amount, Pressure, Value }

// The formulas are for the temperature scale of 1968, and readings are on that of 1990.
const scale_of_1968 = 1.00024

pub fn theta(salinity: Value, temperature: Value, pressure: Pressure) -> Amount {
  degrees = theta_1968(F64(salinity), F64(temperature) * scale_of_1968, F64(pressure))
  Amount.from_float(degrees / scale_of_1968, :half_even) else panic("θ is near the temperature")
}

// Integrates the lapse rate up to 0 dbar, in one step of the Runge-Kutta-Gill method.
fn theta_1968(salinity: F64, temperature: F64, pressure: F64) -> F64 {
  k1 = -pressure * lapse_rate(salinity, temperature, pressure)
  t1 = temperature + 0.5 * k1

  k2 = -pressure * lapse_rate(salinity, t1, pressure / 2)
  t2 = t1 + 0.29289322 * (k2 - k1)
  q2 = 0.58578644 * k2 + 0.121320344 * k1

  k3 = -pressure * lapse_rate(salinity, t2, pressure / 2)
  t3 = t2 + 1.707106781 * (k3 - q2)
  q3 = 3.414213562 * k3 - 4.121320344 * q2

  k4 = -pressure * lapse_rate(salinity, t3, 0)
  t3 + (k4 - 2 * q3) / 6
}

// How much water warms as it's compressed, in °C for each dbar, at temperature `t`.
fn lapse_rate(salinity: F64, t: F64, pressure: F64) -> F64 {
  excess = salinity - 35
  constant = ((6.6228e-10 * t - 6.836e-8) * t + 8.5258e-6) * t
    + 3.5803e-5
    + (-4.2393e-8 * t + 1.8932e-6) * excess
  linear = ((-5.4481e-14 * t + 8.733e-12) * t - 6.7795e-10) * t
    + 1.8741e-8
    + (2.7759e-12 * t - 1.1351e-10) * excess
  quadratic = (-2.1687e-16 * t + 1.8676e-14) * t - 4.6206e-13
  (quadratic * pressure + linear) * pressure + constant
}
