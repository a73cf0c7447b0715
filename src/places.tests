test "three quarters of the connections get a place, rounded down" {
  (capacity, expected) = each((0, 0), (1, 0), (2, 1), (3, 2), (4, 3), (5, 3), (704, 528))
  with Places = Pool(capacity) {
    held = List.filled_by(capacity + 1, _ => Places.reserve())
    expect held.count(place => place is not none) == expected
  }
}

test "a cleanup that runs again doesn't free another connection's place" with Places = Pool(2) {
  first = Places.reserve() else panic("a place is free")
  Places.release(first.id)
  _second = Places.reserve() else panic("it's free again")
  _ = take first
  expect Places.reserve() is none
}
