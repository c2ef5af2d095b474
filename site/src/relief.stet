// The shape of the gravel, as textures that shaders can read smoothly between cells.
import gpu
import graphics { Frame, Sampler, Texture }
import shading { Rgba, Vec2, Vec3, rgba, smoothstep, vec2, vec3 }
import ./camera
import ./gravel { Gravel }
import ./grid
import ./light

const looping = Sampler { mipmaps: false }

// How many cells toward the sun are searched for a crest that casts a shadow.
const shadow_reach = 14

// `shape` holds a height, the slopes along and across, and a packing from 0 to 1. `shade` holds the
// height below which the crests hide the sun.
pub type Relief { shape: Texture, shade: Texture }

// `exposure` is 0 in the shadow of a ripple, and 1 in full sun.
pub data Surface { place: Vec3, normal: Vec3, packing: F32, exposure: F32 }

pub fn Relief.render(edit frame: Frame, road: Gravel) -> Relief {
  heights = gpu.Buffer.of(road.cells.map(cell => cell.height()))
  packings = gpu.Buffer.of(road.cells.map(cell => F32(cell.packing) / F32(gravel.fully_packed)))
  shape = render_cells(edit frame, (column, row) => {
    shape_at(heights.items(), packings.items(), column, row)
  })

  shade = render_cells(edit frame, (column, row) => {
    place = vec2(F32(column) + 0.5, F32(row) + 0.5) * grid.cell_meters
    rgba(shadow_height(shape, place), 0, 0, 1)
  })

  Relief { shape, shade }
}

inline fn render_cells(edit frame: Frame, texel: pure fn(Size, Size) -> Rgba) -> Texture {
  frame.render_to_texture(
    grid.columns,
    grid.rows,
    shading.transparent,
    sampler: looping,
    (edit pass) => pass.fill_with_alpha(:replace, pixel => texel(pixel.column(), pixel.row())),
  )
}

// A slight blur hides the grid. The outermost rows fade to level, to meet the desert.
fn shape_at(heights: [F32], packings: [F32], column: Size, row: Size) -> Rgba {
  var sum = shading.transparent
  for down in -1..=1 {
    for right in -1..=1 {
      index = grid.spot(column + right, row + down).index()
      weight = F32((2 - down.abs()) * (2 - right.abs())) / 16
      slope = vec2(F32(right), F32(down)) * (heights[index] * 2 / grid.cell_meters)
      sum += rgba(heights[index], slope.x, slope.y, packings[index]) * weight
    }
  }

  sum * smoothstep(0, 4, F32(min(row, grid.rows - 1 - row)))
}

fn shadow_height(shape: Texture, place: Vec2) -> F32 {
  var highest: F32 = -1
  for step in 1..=shadow_reach {
    offset = light.to_sun * (F32(step) * grid.cell_meters)
    highest = max(highest, shape.sample(uv_of(place + offset.xy())).r - offset.z)
  }

  highest
}

// The textures repeat, which suits the loop of the road but not its sides.
fn uv_of(place: Vec2) -> Vec2 {
  margin = grid.cell_meters / 2
  vec2(place.x / grid.length, shading.clamp(place.y, margin, grid.width - margin) / grid.width)
}

// The ground that shows at a point of the picture. Higher ground is drawn farther up, so this has
// to be found by guessing. Gravel is never steep, and so each guess is closer than the last.
pub fn Relief.surface_at(self, point: Vec2) -> Surface {
  var place = camera.place_at_height(point, 0), shape = shading.transparent
  for _ in 0..4 {
    shape = @shape.sample(uv_of(place.xy()))
    place = camera.place_at_height(point, shape.r)
  }

  clearance = place.z - @shade.sample(uv_of(place.xy())).r
  Surface {
    place,
    normal: vec3(-shape.g, -shape.b, 1).normalize_or_zero(),
    packing: shape.a,
    exposure: smoothstep(-0.012, 0.014, clearance),
  }
}
