import shading { white }

// A box that's 2 meters long, 1 thick and 1 high, and stands on the ground.
const crate = Slab { center: vec3(10, 5, 0.5), half: vec3(1, 0.5, 0.5), color: white }

fn look_at(place: Vec3) -> Hit { crate.hit(camera.project(place), 0.01) }

test "the near face, the top and the left end of a slab show" {
  (face, top, end) =
    (look_at(vec3(10, 5.5, 0.5)), look_at(vec3(10, 5, 1)), look_at(vec3(9, 5, 0.4)))
  expect face.coverage == 1 and face.depth == 0
  expect top.coverage == 1 and (top.depth - 0.5).abs() < 0.02 and top.outward.y > 0.99
  expect end.coverage == 1 and end.outward.x < -0.99
}

test "a pixel beside a slab sees nothing of it" {
  expect look_at(each(vec3(11.1, 5.5, 0.5), vec3(10, 4.5, 1.1), vec3(10, 5.6, 0))).coverage == 0
}

test "a slab's shadow is long, and falls away from the sun" {
  expect crate.shadow_at(camera.project(vec3(13, 6.2, 0))) > 0.99
  expect crate.shadow_at(camera.project(each(vec3(7, 3.8, 0), vec3(16, 7.3, 0)))) == 0
}
