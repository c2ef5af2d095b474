import ./helpers/hands { holding, move_over, press_at }

test "the blade's load is heaped on the side that it's dragged toward" {
  way = each(F32(-1), F32(1))
  var hand = holding(:blade), road = Gravel()
  press_at(edit hand, edit road, vec2(20, 7))
  move_over(edit hand, edit road, vec2(20 + way * 10, 7))

  heap = blade_slabs(hand, road).first_where(part => part.finish == :rough) else panic("no heap")
  expect 10 < (heap.center.x - 20) * way < 10.5
  expect 0.2 < heap.half.z * 2 < 0.35
}

test "a blade that's dragged left a pixel at a time pushes its load, and doesn't pull it" {
  var hand = holding(:blade), road = Gravel()
  press_at(edit hand, edit road, vec2(20, 7))
  for pixel in 1..=160 {
    move_over(edit hand, edit road, vec2(20 - F32(pixel) / 32, 7))
  }

  heap = blade_slabs(hand, road).first_where(part => part.finish == :rough) else panic("no heap")
  expect heap.center.x < 15
}
