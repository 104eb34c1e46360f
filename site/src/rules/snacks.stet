// What the shark eats.

// A snack takes a word that's exactly as long as its name.
pub table Snack | length: Size {
  cod           | 3
  eel           | 3
  boot          | 4
  crab          | 4
  tuna          | 4
  jelly         | 5
  squid         | 5
  puffer        | 6
  shrimp        | 6
}
