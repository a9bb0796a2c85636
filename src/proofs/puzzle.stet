// How fills are ordered.
part of puzzle

// This is the order of a dictionary, and so any two fills have a winner.
pub proof fn beats_is_list_order(a: Fill, b: Fill) {
  require a.size == b.size
  claim beats(a, b) == (a < b)
}
