// Ways to see what an age's picture shows, for the tests and the slow checks.
import shading { Vec2 }
import ../draw/iron { rim_radius }

// The red, green and blue at a place in the picture.
fn color_in(pixels: [u32], at: Vec2) -> (u32, u32, u32) {
  across = F32(pixels.size).sqrt()
  place = (at / rim_radius + 1) / 2 * across
  pixel = pixels[place.y.to_int_clamped() * across.to_int_clamped() + place.x.to_int_clamped()]
  (pixel & 255, (pixel >> 8) & 255, (pixel >> 16) & 255)
}

pub fn shows_iron(pixels: [u32], at: Vec2) -> Bool { color_in(pixels, at).0 < 100 }

pub fn shows_syrup(pixels: [u32], at: Vec2) -> Bool {
  (red, green, blue) = color_in(pixels, at)
  red > 120 and green < 120 and blue < 60
}

pub fn shows_crust(pixels: [u32], at: Vec2) -> Bool {
  (red, green, blue) = color_in(pixels, at)
  red > green > blue and green > 130 and red - blue > 90
}
