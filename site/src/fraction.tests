// Exact fractions for the plain model. They're never negative, and always in their lowest terms.
import big { Nat }

pub type Fraction { top: Nat, bottom: Nat }

pub fn Fraction.of(number: Int) -> Fraction {
  Fraction { top: Nat.from_u64(u64(number)), bottom: Nat.from_u64(1) }
}

pub fn Fraction.ratio(top: Nat, bottom: Nat) -> Fraction {
  divisor = top.gcd(bottom)
  Fraction { top: quotient(top, divisor), bottom: quotient(bottom, divisor) }
}

fn quotient(a: Nat, b: Nat) -> Nat { a.div_rem(b)?.quotient else panic("divided by zero") }

pub fn Fraction.plus(self, other: Fraction) -> Fraction {
  Fraction.ratio(@top.mul(other.bottom).add(other.top.mul(@bottom)), @bottom.mul(other.bottom))
}

// Returns this fraction × times / over.
pub fn Fraction.scaled(self, times: Int, over: Int = 1) -> Fraction {
  Fraction.ratio(@top.mul(Nat.from_u64(u64(times))), @bottom.mul(Nat.from_u64(u64(over))))
}

pub fn Fraction.over(self, other: Fraction) -> Fraction {
  Fraction.ratio(@top.mul(other.bottom), @bottom.mul(other.top))
}

pub fn Fraction.floor(self) -> Int {
  Int(quotient(@top, @bottom).to_u64() else panic("too large"))
}

pub fn Fraction.to_float(self) -> F64 {
  @top.to_integer().divide_to_float(@bottom.to_integer()) else panic("too large")
}

expect Fraction.of(1).scaled(1, over: 3).plus(Fraction.of(4).scaled(1, over: 6)) == Fraction.of(1)
expect Fraction.of(6).over(Fraction.of(3).scaled(1, over: 4)) == Fraction.of(8)
expect Fraction.of(7).scaled(3, over: 4).floor() == 5
expect Fraction.of(7).scaled(3, over: 4).to_float() == 5.25
