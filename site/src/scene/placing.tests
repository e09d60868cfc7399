test "no two bricks share a place in the wall, and it's built from the bottom up" {
  for later in 1..20 {
    for earlier in 0..later {
      (a, b) = (wall_slot(earlier), wall_slot(later))
      expect b.y <= a.y - brick_height or (b.y == a.y and b.x >= a.x + brick_width)
    }
  }
}
