// Draws the whole picture, from the stove up.
import browser
import graphics { Frame, RenderPass }
import shading { black }
import ../world { World }
import ./bubbles { draw_bubble }
import ./chart { Chart, Outlook }
import ./crockery { draw_berries, draw_crockery, draw_ladle }
import ./galley { Galley }
import ./iron { draw_pan }
import ./layout { Layout }
import ./paint { to_lamp }
import ./pancake { draw_pancake }
import ./pats { draw_pat }
import ./porthole { draw_porthole }
import ./pose { Pose, pan_center, pan_change }
import ./puff { draw_puff }
import ./sieve { draw_sieve }
import ./steam { draw_steam }

pub fn draw(world: World, canvas: HTMLCanvasElement) {
  var frame = Frame.new(canvas)
  layout = Layout(F32(frame.width) / F32(frame.height))
  pose = Pose(world.pan, world.cook)
  outlook = Outlook {
    is_underside: pose.shows_underside(),
    to_lamp: pose.from_picture(to_lamp.xy()),
  }

  chart = Chart(edit frame, world.pan, outlook, world.sugar.lying)

  frame.render_to_screen(black, (edit pass) => {
    pass.camera = layout.camera
    draw_room(edit pass, world, layout)
    center = pan_center(world.pan, world.cook)
    draw_pan(edit pass, center)
    draw_pancake(edit pass, world, chart, pose)
    if world.bubble is some(bubble) { draw_bubble(edit pass, bubble, world.pan, chart, center) }
    for pat in world.pats { draw_pat(edit pass, pat, world.pan, chart, center) }
    draw_steam(edit pass, world, chart, pose)
    draw_puff(edit pass, world)
    draw_ladle(edit pass, layout, world, chart)
    draw_sieve(edit pass, layout, world, chart)
  })
}

fn draw_room(edit pass: RenderPass, world: World, layout: Layout) {
  // The tiles shrink as the view draws back for a larger pan, but never so far that they blur.
  drawn_back = F32(world.pan.pans_outgrown) + pan_change(world.pan, world.cook)
  galley = Galley {
    layout,
    lamp: world.ship.tilt * 1.6,
    tile_size: 0.15 + 0.33 * F32(0.7).pow(drawn_back),
    time: F32(world.ship.seconds()),
  }

  pass.fill(pixel => galley.color_at(pixel.position_2d()))
  draw_porthole(edit pass, layout, world.ship)
  draw_crockery(edit pass, layout, world.ship.tilt)
  draw_berries(edit pass, layout.berry_dish(), world.berries)
}
