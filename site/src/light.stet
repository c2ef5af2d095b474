// The evening light. Everything is colored by it, which makes the parts look like one place.
import shading { Rgb, Vec3, exp, rgb, saturate, vec3 }

// The sun is low on the left, and a little beyond the road, so it rakes across the ripples.
pub const to_sun = vec3(-0.91, -0.35, 0.22)

pub const sunlight = rgb(4.8, 2.45, 0.85)
pub const haze = rgb(1.05, 0.5, 0.27)
const skylight = rgb(0.17, 0.15, 0.3)
const afterglow = rgb(0.55, 0.27, 0.2)

// The light that falls on a surface. `exposure` is 1 in full sun, and 0 in shadow.
pub fn on_surface(normal: Vec3, exposure: F32) -> Rgb {
  facing = normal.dot(to_sun)

  // The sky is brighter around the sun, so shapes still show in the shade.
  sunlight * (saturate(facing) * exposure) + afterglow * saturate(facing + 0.1) + skylight
}

// The same for something that stands on the ground, which throws warm light back at its sides.
pub fn on_figure(normal: Vec3) -> Rgb {
  on_surface(normal, 0.55) + rgb(0.2, 0.13, 0.06) * (1 - saturate(normal.z))
}

// Where a place's shadow falls on level ground.
pub fn shadow_of(place: Vec3) -> Vec3 { place - to_sun * (place.z / to_sun.z) }

// Turns amounts of light into a screen's colors, letting the brightest fade gently to white.
pub fn develop(light: Rgb) -> Rgb {
  light.map(amount => (1 - exp(max(amount, 0) * -1.6)).pow(1.3))
}
