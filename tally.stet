// The record of what a reconciliation has fired. An asset is known here by its row, which is its
// position in the register.

import bitset { BitSet }

// For each action's name, the rows that it has been tried for.
//
// It's unique because a copy would forget what the original goes on to fire.
pub unique type Tally { fired: Map<Text, BitSet> }
  claim every method {
    every name: Text {
      every row: Int { @has(name, row) or not (old self).has(name, row) }
    }
  }

// assetsweep.stet limits who may call this, so don't add another way to make one.
pub fn Tally.new() -> Tally {
  claim every name: Text {
    every row: Int { not result.has(name, row) }
  }

  Tally { fired: Map() }
}

pub fn Tally.has(self, name: Str, row: Int) -> Bool {
  @fired.get(name) is some(rows) and rows.has(row)
}

pub fn Tally.record(edit self, name: Str, row: Size) {
  claim every other: Text {
    every at: Int {
      @has(other, at) == ((old self).has(other, at) or (other == name and at == row))
    }
  }

  @fired.get_or_insert(name, BitSet.new()).add(row)
}

pub fn Tally.is_due(self, name: Str, row: Int, missing: BitSet) -> Bool {
  missing.has(row) and not @has(name, row)
}

// Returns the rows for which at least one of these names is due. It works on whole sets, so that a
// call with little to do doesn't have to look at each asset.
pub fn Tally.waiting(self, names: [Text], missing: BitSet) -> BitSet {
  claim every row: Int {
    result.has(row) == any name in names { @is_due(name, row, missing) }
  }

  var waiting = BitSet.new()
  for name in names { waiting.add_all(@rows_due(name, missing)) }
  waiting
}

fn Tally.rows_due(self, name: Str, missing: BitSet) -> BitSet {
  claim every row: Int { result.has(row) == @is_due(name, row, missing) }

  var due = copy missing
  if @fired.get(name) is some(rows) { due.remove_all(rows) }
  due
}
