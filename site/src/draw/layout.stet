// Where things go in the window. The burner is at the origin, and the pan's radius is 1. The wall
// takes the left of a wide window or the top of a tall one, and style.css uses the same fractions.
import shading { Camera2d, Vec2, vec2 }

// `to_wall` points from the burner to the wall, which begins `wall_distance` away. The
// crockery stands at `corner`, and at its mirror images.
pub data Layout {
  camera: Camera2d,
  to_wall: Vec2,
  wall_distance: F32,
  porthole: Vec2,
  porthole_radius: F32,
  corner: Vec2,
}

// `aspect` is the window's width over its height.
pub fn Layout.new(aspect: F32) -> Layout {
  if aspect > 1 { wide(aspect) } else { tall(aspect) }
}

fn wide(aspect: F32) -> Layout {
  size = vec2(aspect, 1) * max(2.45, 3.8 / aspect)
  top_left = size * vec2(-0.655, -0.5)
  Layout {
    camera: Camera2d { top_left, size },
    to_wall: vec2(-1, 0),
    wall_distance: size.x * 0.345,
    porthole: top_left + size * vec2(0.152, 0.245),
    porthole_radius: min(size.x * 0.13, size.y * 0.21),
    corner: vec2(1.03, 0.95),
  }
}

fn tall(aspect: F32) -> Layout {
  size = vec2(aspect, 1) * max(3.9, 2.3 / aspect)
  top_left = size * vec2(-0.5, -0.62)
  Layout {
    camera: Camera2d { top_left, size },
    to_wall: vec2(0, -1),
    wall_distance: size.y * 0.33,
    porthole: top_left + size * vec2(0.24, 0.14),
    porthole_radius: min(size.x * 0.21, size.y * 0.125),
    corner: vec2(0.86, min(size.y * 0.33 - 0.25, 1.18)),
  }
}

// `uv` runs from (0, 0) to (1, 1) across the window.
pub fn Layout.from_window(self, uv: Vec2) -> Vec2 { @camera.top_left + uv * @camera.size }

pub fn Layout.bowl(self) -> Vec2 { @corner * vec2(1.17, -0.96) }

pub fn Layout.butter_dish(self) -> Vec2 { @corner * vec2(-1, 1) }

pub fn Layout.berry_dish(self) -> Vec2 { -@corner }
