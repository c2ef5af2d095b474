// Draws the world, from far to near.
import browser
import graphics { Frame }
import shading { Camera2d, Rgb, Vec2, black, smoothstep, vec2 }
import ./camera
import ./ground
import ./light
import ./relief { Relief }
import ./sky
import ./world { World }

pub fn draw(world: World, canvas: HTMLCanvasElement) {
  var frame = Frame.new(canvas)
  (view, time) = (world.view(), world.time)
  blur = view.size.y / F32(frame.height)
  relief = Relief.render(edit frame, world.road.gravel)

  picture = frame.render_to_texture(frame.width, frame.height, shading.transparent, (edit pass) => {
    pass.camera = view
    pass.fill(pixel => {
      point = pixel.position_2d()
      if point.y < camera.horizon {
        sky.color_at(sky.from_picture(point, view), sky.sun_in(view), time, blur)
      } else {
        ground.color_of(relief.surface_at(point), 1, blur)
      }
    })
  })

  frame.render_to_screen(black, (edit pass) => pass.fill(pixel => {
    finish(pixel.sample(picture, pixel.uv).rgb(), pixel.uv)
  }))
}

// Adds the glare from the sun's side of the picture, and darkens the corners.
fn finish(color: Rgb, uv: Vec2) -> Rgb {
  glare = light.haze * (smoothstep(0.75, 0, (uv - vec2(0.28, 0.15)).length()) * 0.07)
  vignette = 1.1 - (uv - vec2(0.42, 0.4)).length_squared() * 0.85
  light.develop((color + glare) * vignette)
}
