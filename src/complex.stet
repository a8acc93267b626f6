pub data Complex { re: F64, im: F64 = 0.0 }

pub Complex is vector

pub fn Complex.times(self, other: Complex) -> Complex {
  Complex { re: @re * other.re - @im * other.im, im: @re * other.im + @im * other.re }
}

pub fn Complex.over(self, other: Complex) -> Complex { self * other.conjugate() / other.norm() }

pub fn Complex.conjugate(self) -> Complex { Complex { re: @re, im: -@im } }

// The square of the absolute value.
pub fn Complex.norm(self) -> F64 { @re * @re + @im * @im }

pub fn Complex.abs(self) -> F64 { @norm().sqrt() }

pub fn Complex.angle(self) -> F64 { @im.atan2(@re) }

pub fn Complex.polar(radius: F64, angle: F64) -> Complex {
  Complex { re: radius * angle.cos(), im: radius * angle.sin() }
}

pub fn Complex.sqrt(self) -> Complex { Complex.polar(@abs().sqrt(), @angle() / 2.0) }
