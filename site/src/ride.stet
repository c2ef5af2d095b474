// Riding along: the camera closes in on the newest vehicle, and traces the path of its front wheel.
import shading { Quad, Rgba, Vec2, Vec3, exp, mix, modulo, rgb, smoothstep, vec2, vec3 }
import ./camera { Camera, Framing }
import ./grid
import ./lanes { Choice }
import ./traffic { Traffic }
import ./vehicle { Vehicle }

// The trail has a dot each time that the wheel has gone this far, up to a limit.
const dot_spacing: F32 = 0.07
const most_dots = 130

// A place where the bottom of the wheel has been.
pub data Dot { place: Vec3, is_airborne: Bool }

// `focus` is the point of the picture that a close view is centered on, and `lag` is how far it
// still is from the vehicle. `closeness` goes from 0 for the whole road to 1 for the close view.
pub type Ride {
  pub readonly is_on: Bool = false,
  pub readonly closeness: F32 = 0,
  pub readonly trail: List<Dot> = [],
  followed: Int? = none,
  focus: Vec2 = vec2(grid.length / 2, 5),
  lag: Vec2 = Vec2.zero(),
}

pub fn Ride.new() -> Ride { Ride {} }

pub fn Ride.start(edit self) { @is_on = true }

pub fn Ride.end(edit self) { @is_on = false }

// Moves the camera on by some of the viewer's seconds.
pub fn Ride.advance(edit self, traffic: Traffic, choice: Choice, seconds: F32) {
  if @is_on and traffic.newest(choice) is some(vehicle) {
    @follow(vehicle, seconds)
  } else {
    @glide_back(seconds)
  }
}

pub fn Ride.follow(edit self, vehicle: Vehicle, seconds: F32) {
  target = camera.project(vec3(vehicle.along - vehicle.forward() * 0.6, vehicle.across, 0.2))
  if vehicle.id != @followed {
    @followed = vehicle.id
    @lag = vec2(grid.shortest_way(target.x, @focus.x), @focus.y - target.y)
    @trail.clear()
  }

  share = easing(seconds)
  @closeness = mix(@closeness, 1, share)
  @lag *= 1 - share
  @focus = vec2(modulo(target.x + @lag.x, grid.length), target.y + @lag.y)
  @extend_trail(vehicle)
}

// Takes the camera toward where it was before any ride, and then leaves it there.
fn Ride.glide_back(edit self, seconds: F32) {
  @followed = none
  @trail.clear()

  share = easing(seconds)
  @closeness = mix(@closeness, 0, share)
  @focus.x = mix(@focus.x, grid.length / 2, share)

  // Easing alone never gets there, so it skips the last few millimeters.
  if @closeness < 0.0002 and (@focus.x - grid.length / 2).abs() < 0.004 { self = Ride() }
}

// The share of its remaining way that the camera covers in this time.
fn easing(seconds: F32) -> F32 { 1 - exp(seconds * -4) }

// The trail is the near front wheel's, since the body hides the far one.
fn Ride.extend_trail(edit self, vehicle: Vehicle) {
  place = vec3(vehicle.axle_along(0), vehicle.across + 1.02, vehicle.underside(0))
  if @trail.last() is some(last) and grid.shortest_way(last.place.x, place.x).abs() < dot_spacing {
    return
  }

  @trail.push(Dot { place, is_airborne: vehicle.axles[0].wheels[1].is_flying })
  if @trail.size > most_dots { _ = @trail.remove(0) }
}

pub fn Ride.camera(self, framing: Framing) -> Camera {
  far = Camera.overview(framing)
  Camera {
    center: vec2(@focus.x, mix(far.center.y, @focus.y, @closeness)),
    height: mix(far.height, max(8, 6.5 / framing.aspect), @closeness),
  }
}

const dot_radius: F32 = 0.03

pub fn Dot.quad(self) -> Quad { Quad.square(camera.project(@place), dot_radius) }

// A dot is blue where the wheel flew, and gold where it pressed on the gravel.
pub fn Dot.color_at(self, pixel: Vec2) -> Rgba {
  color = if @is_airborne { rgb(0.1, 1.2, 3) } else { rgb(4, 1.6, 0.1) }
  color.with_alpha(smoothstep(1, 0.65, (pixel - camera.project(@place)).length() / dot_radius))
}
