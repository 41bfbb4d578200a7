// A limit that's set as a multiple of the noise.

import conveyor { BadLimit, Fit, NoNoise }
import ./exact { is_close }

// These give the coefficients 2 and 1, and a noise of 1.
const base_readings = [(-1.0, 0.0), (1.0, 2.0), (-1.0, 2.0), (1.0, 4.0), (0.0, 2.0), (0.0, 2.0)]

test "`Fit` returns the limit that it sets, or says why it can't" {
  var fit = Fit.new(2)
  expect fit.set_limit_from_noise(each(4.0, -1.0)) fails NoNoise {}
  for (x, y) in base_readings { _ = fit.add([1.0, x], y) }

  noise = fit.snapshot().noise() else panic("there are readings to spare")
  expect is_close(noise, 1.0) and fit.set_limit_from_noise(4.0) == 4.0 * noise
  expect fit.set_limit_from_noise(-2.0) fails BadLimit { limit } and limit == -2.0 * noise
  expect not fit.submit([1.0, 0.0], 7.0).is_learned
  expect fit.submit([1.0, 0.0], 6.0).is_learned
}
