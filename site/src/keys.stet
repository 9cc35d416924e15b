import ./vector { Vector }

// The way that an arrow key points.
pub table key_direction(key: Str) -> Vector? {
  "ArrowLeft"  => Vector { x: -1.0 }
  "ArrowRight" => Vector { x: 1.0 }
  "ArrowUp"    => Vector { y: -1.0 }
  "ArrowDown"  => Vector { y: 1.0 }
  else         => none
}

// For a slider, whose arrow keys mustn't drive the car as well.
pub fn keep_arrows(event: KeyEvent) {
  if key_direction(event.key) is not none { event.stop_propagation() }
}
