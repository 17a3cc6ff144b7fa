// Complex numbers, which give a steady vibration both an amplitude and a phase.

pub data Complex { re: F64, im: F64 = 0.0 }

pub const zero = Complex { re: 0.0 }

pub fn Complex.plus(self, other: Complex) -> Complex {
  Complex { re: @re + other.re, im: @im + other.im }
}

pub fn Complex.minus(self, other: Complex) -> Complex {
  Complex { re: @re - other.re, im: @im - other.im }
}

pub fn Complex.times(self, other: Complex) -> Complex {
  Complex { re: @re * other.re - @im * other.im, im: @re * other.im + @im * other.re }
}

pub fn Complex.scaled(self, factor: F64) -> Complex {
  Complex { re: @re * factor, im: @im * factor }
}

// It's scaled first, since the squares of its own parts could overflow or underflow.
pub fn Complex.inverse(self) -> Complex {
  scale = 1.0 / @rough_size()
  unit = @scaled(scale)
  Complex { re: unit.re, im: -unit.im }.scaled(scale / (unit.re * unit.re + unit.im * unit.im))
}

pub fn Complex.amplitude(self) -> F64 { @re.hypot(@im) }

// This is from 1 to 1.42 times the amplitude, and much quicker to work out.
pub fn Complex.rough_size(self) -> F64 { @re.abs() + @im.abs() }
