// Keeps the strongest few of the circles of three, which can be too many to hold at once.

pub const max_listed = 5

// A circle of three, as positions in a list of versions that's in the order of their letters. It's
// as strong as the smallest of its margins.
pub data Trio { first: Int, second: Int, third: Int, strength: i128 }

fn Trio.goes_before(self, other: Trio) -> Bool {
  if @strength != other.strength { return @strength > other.strength }
  (@first, @second, @third) < (other.first, other.second, other.third)
}

pub type Shortlist { pub readonly kept: List<Trio> = [], pub readonly left_out: Int = 0 }

pub fn Shortlist.new() -> Shortlist { Shortlist {} }

pub fn Shortlist.offer(edit self, trio: Trio) {
  var at = @kept.size
  while at > 0 and trio.goes_before(@kept[at - 1]) { at -= 1 }

  @kept.insert(at, trio)
  if @kept.size > max_listed {
    @kept.truncate(max_listed)
    @left_out += 1
  }
}
