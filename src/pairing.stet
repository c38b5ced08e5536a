// Which of a diff's pairs can be trusted, when lines or words repeat.
import diff

// Returns the pairs of positions that a diff finds, apart from any that it could as well have made
// with an equal token nearby.
pub fn sure_pairs<T: Key + Copy + Owned>(
  changes: [diff.ItemChange],
  before: [T],
  after: [T],
) -> List<(Size, Size)> {
  var doubtful = doubtful_pairs(changes, before, after)
  doubtful.add_all(doubtful_pairs(changes.reversed(), before, after))
  changes.filter_map(change => {
    if change is :same(i, j) and not doubtful.has(i) { (i, j) } else { none }
  })
}

// Returns the old position of each pair that could slide back to a token that's unmatched. Once it
// could, its own tokens are free for the next pair.
fn doubtful_pairs<T: Key + Copy + Owned>(
  changes: [diff.ItemChange],
  before: [T],
  after: [T],
) -> Set<Size> {
  var doubtful = Set<Size>(), unmatched = Set<T>()
  for change in changes {
    match change {
      :removed(i) => unmatched.add(before[i])
      :added(j) => unmatched.add(after[j])
      :same(i, _) if unmatched.has(before[i]) => doubtful.add(i)
      :same(_, _) => unmatched = Set()
    }
  }

  doubtful
}
