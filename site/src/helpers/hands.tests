// Helpers for tests that put a hand at places on the road, where no edge of the picture matters.
import shading { Camera2d, Vec2, Vec3, vec2 }
import ../camera
import ../gravel { Gravel }
import ../hand { Hand, Tool }

pub fn holding(tool: Tool) -> Hand {
  var hand = Hand()
  hand.tool = tool
  hand
}

pub fn press_at(edit hand: Hand, edit road: Gravel, place: Vec2) {
  hand.press(edit road, view_from(place), vec2(0, 0))
}

pub fn move_over(edit hand: Hand, edit road: Gravel, place: Vec2) {
  hand.move_to(edit road, view_from(place), vec2(0, 0))
}

// A view that has this place under the point (0, 0).
fn view_from(place: Vec2) -> Camera2d {
  Camera2d { top_left: camera.project(Vec3.of(place, 0)), size: vec2(40, 25) }
}
