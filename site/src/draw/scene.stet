// Draws the whole picture, from the stove up.
import browser
import graphics { Frame }
import shading { Vec2, gray, transparent }
import ../world { World }
import ./batter { add_sea }
import ./chart { Chart }
import ./iron { draw_pan }
import ./land { land_color }
import ./layout { Layout }
import ./paint { inside, stamp }

pub fn draw(world: World, canvas: HTMLCanvasElement) {
  var frame = Frame.new(canvas)
  layout = Layout(F32(frame.width) / F32(frame.height))
  chart = Chart(edit frame, world.pan.cells)
  frame.render_to_screen(gray(0.3), (edit pass) => {
    pass.camera = layout.camera
    draw_pan(edit pass, Vec2.zero())
    stamp(edit pass, Vec2.zero(), 1, at => {
      survey = chart.survey(at)
      add_sea(land_color(survey, at), survey) * inside(at.length() - 0.99)
    })
  })
}
