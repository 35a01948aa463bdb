// Ways to see what the page has drawn on its canvas.
import shading { Vec2, vec2 }
import test_tabs { BrowserTab, TestColor, css, wait }
import ../draw/layout { Layout }
import ../draw/porthole { glass_radius }
import ./page { window_height, window_width }

const window_size = vec2(window_width, window_height)
pub const window_layout = Layout(window_size.x / window_size.y)

// Waits, and draws only the last frames.
pub fn watch(tab: BrowserTab, time: Duration) {
  tab.set_gpu_drawing(false)
  wait(time - 200ms)
  tab.set_gpu_drawing(true)
  wait(200ms)
}

// `at` is measured from the middle of the pan, in units of its radius.
pub fn color_at(tab: BrowserTab, at: Vec2) -> TestColor {
  pixel = (at - window_layout.camera.top_left) / window_layout.camera.size * window_size
  tab.color_at(css("canvas"), pixel.x, pixel.y)
}

pub fn is_iron(color: TestColor) -> Bool { color.b <= color.r and 20 < color.r < 100 }

pub fn is_batter(color: TestColor) -> Bool {
  color.r > 230 and color.g > 210 and 160 < color.b < 220
}

pub fn is_crust(color: TestColor) -> Bool {
  color.r > 120 and color.r > color.g > color.b and color.r - color.b > 90
}

// `at` is measured from the middle of the glass, in units of its radius.
pub fn color_outside(tab: BrowserTab, at: Vec2) -> TestColor {
  color_at(tab, window_layout.porthole + at * window_layout.porthole_radius * glass_radius)
}

pub fn is_sea_outside(tab: BrowserTab, at: Vec2) -> Bool {
  color = color_outside(tab, at)

  // The top of the sky is blue too, but brighter.
  color.r < 130 and color.r + 30 < color.b < 200
}
