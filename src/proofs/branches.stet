// Why the order of the branches is the order of their fills.
part of branches

// Whatever fills two branches have, the earlier branch's comes first.
pub proof fn earlier_branches_win(
  openings: [Opening],
  earlier: Size,
  later: Size,
  a: Fill,
  b: Fill,
) {
  require are_in_order(openings), earlier < later < openings.size
  require openings[earlier].is_prefix_of(a), openings[later].is_prefix_of(b)
  claim beats(a, b) and not beats(b, a)
}
