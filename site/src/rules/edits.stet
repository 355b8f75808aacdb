// Another tab can save a delay or a line while its form is open here.

// What to save for a field that held `first` when its form opened. If it was left alone, it takes
// whatever is saved now.
pub fn newest<T: Equal + Copy>(first: T, typed: T, saved: T) -> T {
  if typed == first { saved } else { typed }
}
