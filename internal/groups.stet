// Numbers from 0 up, in groups that can be joined. It's the usual union-find.

// Each number points to a smaller one in its group, or to itself if it's the smallest.
pub type Groups { pub readonly parents: List<Size> }
  claim every i in 0..@parents.size { @parents[i] <= i }

pub fn Groups.new(count: Size) -> Groups {
  claim result.parents.size == count

  Groups { parents: List.filled_by(count, i => i) }
}

// Returns whether the numbers were in different groups.
pub fn Groups.join(edit self, a: Size, b: Size) -> Bool {
  proved require a < @parents.size, b < @parents.size
  claim @parents.size == old @parents.size

  (first, second) = (@smallest_with(a), @smallest_with(b))
  @parents[max(first, second)] = min(first, second)
  first != second
}

// It shortens the path that it takes, so that the next search is quicker.
fn Groups.smallest_with(edit self, number: Size) -> Size {
  proved require number < @parents.size
  claim result <= number and @parents.size == old @parents.size

  var at = number
  while @parents[at] < at {
    decreases at

    @parents[at] = @parents[@parents[at]]
    at = @parents[at]
  }

  at
}
