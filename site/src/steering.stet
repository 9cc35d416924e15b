// The arrow keys that are held down, which drive the loose lot's car.
import ./keys { key_direction }
import ./loose
import ./vector { Vector }

var held_keys = Set<Text>()

pub fn hold(key: Str) {
  @held_keys.add(key)
  steer()
}

pub fn release(key: Str) {
  @held_keys.swap_remove(key)
  steer()
}

pub fn let_go() {
  @held_keys = Set<Text>()
  steer()
}

fn steer() {
  var way = Vector {}
  for key in @held_keys { way += key_direction(key) else Vector {} }

  loose.steer(way)
}
