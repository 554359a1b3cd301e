// Colors while they're being mixed, and the soft curves that mix them.
import shading
import vectors { Vec3, vec3 }
import ./picture { Color }

// Red, green and blue, each from 0 to 255.
pub type Tint = Vec3<F64>

pub fn hex(rgb: Int) -> Tint { vec3(F64(rgb >> 16), F64((rgb >> 8) & 255), F64(rgb & 255)) }

pub fn of(color: Color) -> Tint { vec3(F64(color.red), F64(color.green), F64(color.blue)) }

pub fn level(amount: F64) -> u8 { u8(amount.round().to_int_clamped(0, 255)) }

pub fn color(tint: Tint) -> Color {
  Color { red: level(tint.x), green: level(tint.y), blue: level(tint.z) }
}

// Keeps a number from 0 to 1. Unlike `clamp`, it does so even for NaN.
pub fn fraction(amount: F64) -> F64 {
  claim 0.0 <= result <= 1.0
  claim if 0.0 <= amount <= 1.0 { result == amount }

  if amount >= 1.0 { 1.0 } else if amount > 0.0 { amount } else { 0.0 }
}

// Goes smoothly from 0 to 1 as `at` goes from `from` to `to`.
pub fn ramp(from: F64, to: F64, at: F64) -> F64 {
  claim 0.0 <= result <= 1.0
  claim if at <= from { result == 0.0 } else if at >= to { result == 1.0 }

  if at <= from { return 0.0 }
  if at >= to { return 1.0 }
  part = (at - from) / (to - from)
  fraction(part * part * (3.0 - 2.0 * part))
}

// Smooth noise from 0 to 1, with bumps about 1 apart.
pub fn noise(x: F64, y: F64) -> F64 {
  claim 0.0 <= result <= 1.0

  fraction(F64(shading.noise(shading.vec2(F32(x), F32(y)))))
}

expect color(hex(0x102030)) == Color { red: 16, green: 32, blue: 48 }
expect [-1.0, 2.0, 3.0, 9.0].map(at => ramp(2.0, 4.0, at)) == [0.0, 0.0, 0.5, 1.0]
