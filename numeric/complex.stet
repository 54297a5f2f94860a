// Complex numbers, and the trait that lets one routine serve real and complex samples.

pub data Complex { re: F64, im: F64 }

pub Complex is vector (re as real)

// The angle is in radians.
pub fn Complex.polar(length: F64, angle: F64) -> Complex {
  Complex { re: length * angle.cos(), im: length * angle.sin() }
}

pub fn Complex.is_finite(self) -> Bool { @re.is_finite() and @im.is_finite() }

pub fn Complex.is_zero(self) -> Bool { @re == 0.0 and @im == 0.0 }

// Multiplies by 2^n.
pub fn Complex.ldexp(self, n: Int) -> Complex { Complex { re: @re.ldexp(n), im: @im.ldexp(n) } }

pub fn Complex.abs(self) -> F64 { @re.hypot(@im) }

// In radians, from -pi to pi.
pub fn Complex.angle(self) -> F64 { @im.atan2(@re) }

pub fn Complex.conj(self) -> Complex { Complex { re: @re, im: -@im } }

pub fn Complex.times(self, other: Complex) -> Complex {
  Complex { re: @re * other.re - @im * other.im, im: @re * other.im + @im * other.re }
}

// This divides by the length twice, since its square could overflow or underflow.
pub fn Complex.over(self, other: Complex) -> Complex {
  length = other.abs()
  @times(other.conj() / length) / length
}

// Returns the root whose real part isn't negative.
pub fn Complex.sqrt(self) -> Complex { Complex.polar(@abs().sqrt(), @angle() / 2.0) }

pub trait Scalar: Float {
  is_real() -> Bool
  to_complex(self) -> Complex

  // A real number keeps only the real part.
  from_complex(z: Complex) -> Self
}

F64 is Scalar {
  fn is_real() -> Bool { true }
  fn to_complex(self) -> Complex { Complex { re: self, im: 0.0 } }
  fn from_complex(z: Complex) -> F64 { z.re }
}

pub Complex is Scalar {
  fn is_real() -> Bool { false }
  fn to_complex(self) -> Complex { self }
  fn from_complex(z: Complex) -> Complex { z }
}
