// The places for connections that have open calls. A call can keep its connection for ever, so
// there are fewer places than connections, and the rest are left for officials.
must only panic explicitly  // A panic in the pool would end the whole server.

pub shared port Places = Pool { reserve, release }

// `capacity` is how many connections the server can hold.
pub type Pool { capacity: Size, taken: Set<Int> = Set(), last_id: Int = 0 }
  // **Room for officials.** At most three quarters of the connections have a place, so they never
  // all do.
  claim 4 * @taken.size <= 3 * @capacity
  claim @taken.is_empty() or @taken.size < @capacity
  claim every id in @taken { id <= @last_id }

// However a connection ends, its place is dropped. A cleanup may be run again, so it goes by an id.
pub unique type Place { id: Int } cleanup Places.release(id)

pub fn Pool.new(capacity: Size) -> Pool {
  claim result.capacity == capacity and result.taken.is_empty()

  Pool { capacity }
}

fn Pool.reserve(edit self) -> Place? {
  // It only refuses when one more would be too many, and each place is counted.
  claim (result is none) == (4 * (old @taken.size + 1) > 3 * @capacity)
  claim if result is some(place) {
    @taken.size == old @taken.size + 1 and @taken.has(place.id) and not (old @taken).has(place.id)
  } else {
    identical(self, old self)
  }

  if @taken.size == @capacity * 3 / 4 { return none }
  @last_id += 1
  @taken.add(@last_id)
  Place { id: @last_id }
}

fn Pool.release(edit self, id: Int) {
  claim every other: Int {
    @taken.has(other) == (other != id and (old @taken).has(other))
  }

  @taken.swap_remove(id)
}
