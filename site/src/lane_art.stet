// How the picture shows which lane is chosen.
import shading { Rgb, Vec2, fract, rgb, smoothstep, vec2 }
import ./grid
import ./lanes { Choice }

// A whole number of dashes fits in the loop.
const dash_spacing: F32 = 1.25

// How far across the road the two edges are, of a lane that's chosen alone.
pub fn edges_of(choice: Choice) -> Vec2? {
  :only(lane) = choice else return none
  vec2(F32(lane.first_row()), F32(lane.end_row())) * grid.cell_meters
}

// The light of a thin dashed line on the ground, along each edge.
pub fn dashes_at(place: Vec2, edges: Vec2, blur: F32) -> Rgb {
  from_edge = min((place.y - edges.x).abs(), (place.y - edges.y).abs())
  from_dash = (fract(place.x / dash_spacing) - 0.5).abs()
  line = smoothstep(0.05 + blur * 1.5, 0.03 + blur * 0.5, from_edge)
  rgb(1.6, 1.6, 1.4) * (line * smoothstep(0.38, 0.33, from_dash))
}
