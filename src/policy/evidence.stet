// Chooses which of a reader's terms the report shows beside a finding.
part of policy

// Returns the terms that the report shows: the current one, which is the last if all have run out,
// those after it, and any before it whose hold isn't over.
pub fn Policy.terms_to_show(self, billed: [Row]) -> List<Row> {
  if billed.is_empty() { return [] }
  at = min(@count_expired(@today, billed), billed.size - 1)
  billed[..at].filter(paid => @remaining_hold(paid.hold) is not none) + billed[at..]
}
