test "every campsite makes a puzzle" {
  expect campsites[each(0..campsites.size)].puzzle() is not none
}

test "no move on the trail is too large for the arithmetic" {
  pitch = campsites[each(0..campsites.size)].pitch() else panic("it keeps the rules")

  // Nothing is ever 100 paces from anything else, and distances get squared.
  far = 1000 * pitch.shape.tenth
  expect far.checked_mul(2 * far) is not none
}
