// The colors of the stone and its minerals, for the screen and for saved pictures.
import shading { Vec3, noise, vec2, vec3 }
import ./mineral { Mineral }

// Red, green and blue, in sRGB from 0 to 255.
pub type Color = Vec3

pub const cursor = vec3(40, 190, 235)
pub const seal = vec3(128, 134, 142)
pub const crack = vec3(122, 100, 76)

const pale_stone = vec3(240, 229, 204)
const warm_stone = vec3(217, 195, 156)

pub table ink(mineral: Mineral) -> Color {
  :manganese => vec3(24, 21, 26)
  :rust      => vec3(146, 50, 22)
  :ochre     => vec3(186, 122, 14)
  :malachite => vec3(10, 108, 72)
  :azurite   => vec3(26, 62, 160)
  :erythrite => vec3(168, 36, 104)
}

// Returns the limestone's color at a place that's measured in cells. It's cloudy, and faintly
// bedded.
pub fn limestone(x: F32, y: F32) -> Color {
  clouds = noise(vec2(x / 47, y / 31))
  beds = noise(vec2(x / 90, (y + 0.15 * x) / 6 + 2 * clouds))
  mottling = noise(vec2(x / 7, y / 7))
  pale_stone.mix(warm_stone, 0.5 * clouds + 0.25 * beds + 0.15 * mottling)
}

pub fn to_bytes(color: Color) -> (u8, u8, u8) {
  (to_byte(color.x), to_byte(color.y), to_byte(color.z))
}

fn to_byte(channel: F32) -> u8 { u8(F64(channel).round().to_int_clamped(0, 255)) }
