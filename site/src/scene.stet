// Draws the world, from far to near.
import browser
import gpu
import graphics { Frame, RenderPass, Texture }
import shading { Camera2d, Rgb, Vec2, black, rgba, smoothstep, transparent, vec2, vec3 }
import ./bodywork
import ./camera
import ./dust { Dust, Speck }
import ./finishes
import ./grid
import ./ground
import ./lane_art
import ./light
import ./relief { Relief }
import ./ride { Dot }
import ./scenery
import ./sky
import ./slab { Slab }
import ./tool_art
import ./world { World }

pub fn draw(world: World, canvas: HTMLCanvasElement) {
  var frame = Frame.new(canvas)
  view = world.view()
  blur = view.size.y / F32(frame.height)
  slabs = gpu.Buffer.of(on_every_lap(figures(world), view))
  relief = Relief.render(edit frame, world.road.gravel)
  shadows = render_shadows(edit frame, slabs, view)

  picture = frame.render_to_texture(frame.width, frame.height, transparent, (edit pass) => {
    pass.camera = view
    draw_land(edit pass, world, relief, shadows, blur)
    draw_dust(edit pass, world.dust, blur)
    pass.draw_quads(
      slabs,
      :alpha,
      slab => slab.quad(blur),
      (pixel, slab) => finishes.color_of(slab, pixel.position_2d(), blur),
    )
    draw_trail(edit pass, world.ride.trail)
  })

  frame.render_to_screen(black, (edit pass) => pass.fill(pixel => {
    finish(pixel.sample(picture, pixel.uv).rgb(), pixel.uv)
  }))
}

// All that stands on the ground, from far to near.
fn figures(world: World) -> List<Slab> {
  var groups = world.road.traffic.drivers.map(driver => {
    slabs = bodywork.slabs(driver.vehicle, world.road.gravel)
    (driver.vehicle.across, slabs.map(slab => Slab { ..slab, opacity: world.traffic_opacity }))
  })

  if world.hand.place is some(place) {
    groups.push((place.y, tool_art.blade_slabs(world.hand, world.road.gravel)))
  }

  on_road = groups.sorted_by(((across, _)) => across).flat_map(((_, group)) => group)
  scenery.beyond_road + on_road + scenery.before_road
}

// The road is a loop, so a slab is drawn once for each lap on which it or its shadow could show.
fn on_every_lap(slabs: [Slab], view: Camera2d) -> List<Slab> {
  var shown = List<Slab>()
  for slab in slabs {
    shadow_tip = light.shadow_of(slab.center + vec3(0, 0, slab.half.z))
    margin = slab.half.x + slab.half.y + 1
    (left, right) = (camera.project(slab.center).x, camera.project(shadow_tip).x)
    for shift in camera.laps(view, left - margin, right + margin) {
      shown.push(Slab { ..slab, center: slab.center + vec3(shift, 0, 0) })
    }
  }

  shown
}

// The red channel says how much of the sun is hidden, and the green how much of the sky. Shadows
// are soft, so fewer pixels will do.
fn render_shadows(edit frame: Frame, slabs: gpu.Buffer<Slab>, view: Camera2d) -> Texture {
  (width, height) = (frame.width.ceil_div(2), frame.height.ceil_div(2))
  frame.render_to_texture(width, height, transparent, (edit pass) => {
    pass.camera = view
    pass.draw_quads(
      slabs,
      :max,
      slab => slab.shadow_quad(),
      (pixel, slab) => rgba(slab.shadow_at(pixel.position_2d()), 0, 0, 1),
    )
    pass.draw_quads(
      slabs,
      :max,
      slab => slab.gloom_quad(),
      (pixel, slab) => rgba(0, slab.gloom_at(pixel.position_2d()), 0, 1),
    )
  })
}

fn draw_land(edit pass: RenderPass, world: World, relief: Relief, shadows: Texture, blur: F32) {
  (view, time, target) = (pass.camera, world.time, tool_art.shovel_target(world.hand))
  chosen_edges = lane_art.edges_of(world.choice)
  pass.fill(pixel => {
    point = pixel.position_2d()
    if point.y < camera.horizon {
      return sky.color_at(sky.from_picture(point, view), sky.sun_in(view), time, blur)
    }

    // Following the sunbeam down to level ground drapes the shadows over the ripples.
    surface = relief.surface_at(point)
    beam = camera.project(light.shadow_of(surface.place))
    shadow = shadows.sample((beam - view.top_left) / view.size).r
    gloom = shadows.sample(pixel.uv).g

    // A shadow lets a little sun through, so that the ripples in it still show.
    var lit = ground.color_of(surface, 1 - shadow * 0.8, blur) * (1 - gloom * 0.72)
    if chosen_edges is some(edges) { lit += lane_art.dashes_at(surface.place.xy(), edges, blur) }
    if target is some(middle) {
      lit + tool_art.ring_at(surface.place.xy(), middle, blur)
    } else {
      lit
    }
  })
}

fn draw_dust(edit pass: RenderPass, dust: Dust, blur: F32) {
  var shown = List<Speck>()
  for speck in dust.specks {
    x = camera.project(speck.place).x
    for shift in camera.laps(pass.camera, x - 1.2, x + 1.2) {
      shown.push(Speck { ..speck, place: speck.place + vec3(shift, 0, 0) })
    }
  }

  pass.draw_quads(
    gpu.Buffer.of(shown),
    :alpha,
    speck => speck.quad(blur),
    (pixel, speck) => speck.color_at(pixel.position_2d(), blur),
  )
}

// Each dot is moved to the lap that's nearest to the middle of the view.
fn draw_trail(edit pass: RenderPass, trail: [Dot]) {
  middle = pass.camera.top_left.x + pass.camera.size.x / 2
  shown = trail.map(dot => {
    x = middle + grid.shortest_way(middle, dot.place.x)
    Dot { ..dot, place: vec3(x, dot.place.y, dot.place.z) }
  })

  pass.draw_quads(
    gpu.Buffer.of(shown),
    :alpha,
    dot => dot.quad(),
    (pixel, dot) => dot.color_at(pixel.position_2d()),
  )
}

// Adds the glare from the sun's side of the picture, and darkens the corners.
fn finish(color: Rgb, uv: Vec2) -> Rgb {
  glare = light.haze * (smoothstep(0.75, 0, (uv - vec2(0.28, 0.15)).length()) * 0.07)
  vignette = 1.1 - (uv - vec2(0.42, 0.4)).length_squared() * 0.85
  light.develop((color + glare) * vignette)
}
