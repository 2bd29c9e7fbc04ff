type Number = Int where 0 <= it < 8

test "numbers are in one group just if a chain of joins connects them" (
  pairs: List<(Number, Number)>,
) {
  var groups = Groups(8), labels = List.filled_by(8, i => i)
  for (a, b) in pairs {
    (kept, lost) = (labels[a], labels[b])
    expect groups.join(a, b) == (kept != lost)
    labels = labels.map(label => if label == lost { kept } else { label })
  }
}
