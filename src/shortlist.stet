// Keeps the strongest few of the circles of three, which can be too many to hold at once.

const max_listed = 5

// A circle of three, as positions in a list of versions that's in the order of their letters. It's
// as strong as the smallest of its margins.
pub data ThreePositions { first: Int, second: Int, third: Int, strength: i128 }

pub fn ThreePositions.goes_before(self, other: ThreePositions) -> Bool {
  if @strength != other.strength { return @strength > other.strength }
  (@first, @second, @third) < (other.first, other.second, other.third)
}

pub type Shortlist { pub readonly kept: List<ThreePositions> = [], pub readonly left_out: Int = 0 }
  claim @kept.size <= max_listed and @left_out >= 0
  claim @left_out == 0 or @kept.size == max_listed
  claim every at, circle in @kept {
    every earlier in 0..at { @kept[earlier].goes_before(circle) }
  }

pub spec fn Shortlist.total(self) -> Int { @kept.size + @left_out }

// It's kept, or else the list is full of circles that go before it.
pub spec fn Shortlist.accounts_for(self, circle: ThreePositions) -> Bool {
  @kept.has(circle) or @kept.size == max_listed and @kept[max_listed - 1].goes_before(circle)
}

pub fn Shortlist.new() -> Shortlist { Shortlist {} }

pub fn Shortlist.offer(edit self, circle: ThreePositions) {
  proved require not @kept.has(circle)

  claim @total() == (old self).total() + 1
  claim every one in @kept { one == circle or (old @kept).has(one) }
  claim every one: ThreePositions {
    if one == circle or (old self).accounts_for(one) { @accounts_for(one) }
  }

  var at = @kept.size
  while at > 0 and circle.goes_before(@kept[at - 1]) { at -= 1 }

  @kept.insert(at, circle)
  if @kept.size > max_listed {
    @kept.truncate(max_listed)
    @left_out += 1
  }
}
