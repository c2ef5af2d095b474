// The bodies of the vehicles, each as a few slabs that face to the right.
import shading { Rgb, rgb, vec3 }
import ./slab { Finish, Slab }
import ./vehicle { Vehicle }

const steel = rgb(0.05, 0.045, 0.055)
const cream = rgb(0.8, 0.72, 0.58)
const timber = rgb(0.3, 0.14, 0.06)
const hay = rgb(0.62, 0.42, 0.1)
const square_paint = rgb(0.55, 0.08, 0.6)

const paints: [Rgb; _] = [
  rgb(0.02, 0.42, 0.45),
  rgb(0.7, 0.05, 0.035),
  rgb(0.06, 0.2, 0.68),
  rgb(0.85, 0.52, 0.03),
  rgb(0.3, 0.6, 0.75),
  rgb(0.1, 0.38, 0.1),
  rgb(0.8, 0.76, 0.68),
]

// A part of a body. `back` and `front` are measured from the vehicle's middle, and `bottom` and
// `top` from the underside of its body.
fn part(back: F32, front: F32, bottom: F32, top: F32, color: Rgb, finish: Finish = :paint) -> Slab {
  Slab {
    center: vec3((back + front) / 2, 0, (bottom + top) / 2),
    half: vec3((front - back) / 2, 0.66, (top - bottom) / 2),
    corner: min(0.1, min(front - back, top - bottom) / 2),
    color,
    finish,
  }
}

pub fn paint_of(vehicle: Vehicle) -> Rgb {
  if vehicle.kind == :square { square_paint } else { paints[vehicle.id % paints.size] }
}

pub fn parts_of(vehicle: Vehicle) -> List<Slab> { body_of(vehicle) + trim_of(vehicle) }

fn body_of(vehicle: Vehicle) -> List<Slab> {
  paint = paint_of(vehicle)
  match vehicle.kind {
    :truck => truck(paint, has_hay: vehicle.id % 2 == 0)
    :square => van(paint)
    :car if vehicle.id % 3 == 0 => pickup(paint)
    :car if vehicle.id % 3 == 1 => beetle(paint)
    :car => wagon(paint)
  }
}

fn pickup(paint: Rgb) -> List<Slab> {
  [
    part(-1.5, 1.5, 0, 0.5, paint).shaped(0.14),
    part(-1.38, -0.4, 0.49, 0.51, steel, :matte).narrowed(0.48),
    part(-1.25, -0.7, 0.5, 0.8, timber, :matte).shaped(0.02).narrowed(0.3),
    part(-0.3, 0.75, 0.48, 0.98, paint, :cabin).shaped(0.1, taper: 0.25, lean: -0.2).narrowed(0.6),
  ]
}

fn beetle(paint: Rgb) -> List<Slab> {
  [
    part(-1.45, 1.45, 0, 0.54, paint).shaped(0.26, taper: 0.2),
    part(-0.9, 0.55, 0.5, 1.0, paint, :cabin).shaped(0.18, taper: 0.6).narrowed(0.58),
  ]
}

fn wagon(paint: Rgb) -> List<Slab> {
  [
    part(-1.5, 1.5, 0, 0.5, paint).shaped(0.14),
    part(-1.35, 0.65, 0.48, 0.96, cream, :cabin)
      .shaped(0.1, taper: 0.35, lean: -0.15)
      .narrowed(0.6),
    part(-0.95, 0.05, 0.96, 1.14, timber, :matte).narrowed(0.3),
  ]
}

fn van(paint: Rgb) -> List<Slab> {
  [
    part(-1.5, 1.5, 0, 0.55, paint).shaped(0.02),
    part(-1.1, 0.6, 0.54, 1.15, paint, :cabin).shaped(0.02).narrowed(0.6),
    part(-0.45, -0.05, 1.15, 1.4, cream).shaped(0.02).narrowed(0.2),
  ]
}

fn truck(paint: Rgb, has_hay: Bool) -> List<Slab> {
  cargo = if has_hay {
    part(-2.2, 0.35, 0.55, 1.45, hay, :rough).shaped(0.2, taper: 0.12)
  } else {
    part(-2.3, 0.4, 0.55, 1.55, cream).shaped(0.05)
  }

  [
    part(-2.3, 2.3, 0, 0.56, paint).shaped(0.12).narrowed(0.68),
    cargo.narrowed(0.68),
    part(0.6, 1.7, 0.55, 1.25, paint, :cabin).shaped(0.1, taper: 0.12, lean: -0.12).narrowed(0.62),
  ]
}

// The lamps are on the corners, so they show from the side whichever way the vehicle faces.
fn trim_of(vehicle: Vehicle) -> List<Slab> {
  end = vehicle.kind.length / 2 - 0.06
  side: F32 = if vehicle.kind == :truck { 0.66 } else { 0.64 }
  [
    part(-end + 0.1, end - 0.1, -0.14, 0.02, steel, :matte).narrowed(0.5),
    part(end - 0.17, end, 0.22, 0.39, rgb(6, 4.5, 2), :lamp).narrowed(0.04, side),
    part(-end, -end + 0.11, 0.24, 0.39, rgb(2.5, 0.06, 0.03), :lamp).narrowed(0.04, side),
  ]
}
