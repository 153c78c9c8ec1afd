// The record of what a reconciliation has fired.

// For each action's name, how many of the missing assets it has been tried for. Every call of
// `fire` takes them in order and skips none, so those are always the first ones.
//
// It's unique because a copy would forget what the original goes on to fire.
pub unique type Tally { counts: Map<Text, Size> }
  claim every method {
    every name: Text { @count(name) >= (old self).count(name) }
  }

// assetsweep.stet limits who may call this, so don't add another way to make one.
pub fn Tally.new() -> Tally {
  claim every name: Text { result.count(name) == 0 }

  Tally { counts: Map() }
}

pub fn Tally.count(self, name: Str) -> Size { @counts.get(name) else 0 }

// Records that an action has been tried for the missing asset at this position.
pub fn Tally.record(edit self, name: Str, position: Size) {
  proved require position == @count(name) and position < Size.largest()
  claim every other: Text {
    @count(other) == (old self).count(other) + if other == name { 1 } else { 0 }
  }

  @counts[name] = position + 1
}

// Returns how many of the `total` missing assets all of these actions have been tried for.
pub fn Tally.served(self, names: [Text], total: Size) -> Size {
  claim result <= total and every name in names { result <= @count(name) }
  claim result == total or any name in names { result == @count(name) }

  var least = total
  for name in names { least = min(least, @count(name)) }
  least
}
