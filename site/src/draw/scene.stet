// Draws the whole picture, from the stove up.
import browser
import graphics { Frame }
import shading { gray }
import ../world { World }
import ./bubbles { draw_bubble }
import ./chart { Chart, Outlook }
import ./iron { draw_pan }
import ./layout { Layout }
import ./paint { to_lamp }
import ./pancake { draw_pancake }
import ./pats { draw_pat }
import ./porthole { draw_porthole }
import ./pose { Pose, pan_center }

pub fn draw(world: World, canvas: HTMLCanvasElement) {
  var frame = Frame.new(canvas)
  layout = Layout(F32(frame.width) / F32(frame.height))
  pose = Pose(world.pan, world.cook)
  outlook = Outlook {
    is_underside: pose.shows_underside(),
    to_lamp: pose.from_picture(to_lamp.xy()),
  }

  chart = Chart(edit frame, world.pan.cells, outlook)

  frame.render_to_screen(gray(0.3), (edit pass) => {
    pass.camera = layout.camera
    draw_porthole(edit pass, layout, world.ship)
    draw_pan(edit pass, pan_center(world.pan, world.cook))
    draw_pancake(edit pass, world, chart, pose)
    for pat in world.pats { draw_pat(edit pass, pat, world.pan, world.cook.pan_shift) }
    if world.bubble is some(bubble) {
      draw_bubble(edit pass, bubble, world.pan, world.cook.pan_shift)
    }
  })
}
