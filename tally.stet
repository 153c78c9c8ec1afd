// The record of what a reconciliation has fired and withdrawn. An asset is known here by its row,
// which is its position in the register.

import bitset { BitSet }

// A name stands for an action, and for the withdrawal that undoes it.
pub type Kind = action | withdrawal

// For each name, the rows that its action and its withdrawal have been tried for.
//
// It's unique because a copy would forget what the original goes on to try.
pub unique type Tally { fired: Map<Text, BitSet>, withdrawn: Map<Text, BitSet> }
  claim every method {
    every kind: Kind {
      every name: Text {
        every row: Int { @has(kind, name, row) or not (old self).has(kind, name, row) }
      }
    }
  }

// assetsweep.stet limits who may call this, so don't add another way to make one.
pub fn Tally.new() -> Tally {
  claim result.is_blank()

  Tally { fired: Map(), withdrawn: Map() }
}

pub spec fn Tally.is_blank(self) -> Bool {
  every name: Text {
    every row: Int {
      not @has(:action, name, row) and not @has(:withdrawal, name, row)
    }
  }
}

pub fn Tally.has(self, kind: Kind, name: Str, row: Int) -> Bool {
  match kind {
    :action => @fired.get(name) is some(rows) and rows.has(row)
    :withdrawal => @withdrawn.get(name) is some(rows) and rows.has(row)
  }
}

pub fn Tally.record(edit self, kind: Kind, name: Str, row: Size) {
  claim every any_kind: Kind {
    every other: Text {
      every at: Int {
        @has(any_kind, other, at)
          == ((old self).has(any_kind, other, at)
            or (any_kind == kind and other == name and at == row))
      }
    }
  }

  match kind {
    :action => @fired.get_or_insert(name, BitSet.new()).add(row)
    :withdrawal => @withdrawn.get_or_insert(name, BitSet.new()).add(row)
  }
}

pub fn Tally.is_due(self, kind: Kind, name: Str, row: Int, missing: BitSet) -> Bool {
  is_called_for = match kind {
    :action => missing.has(row)
    :withdrawal => not missing.has(row) and @has(:action, name, row)
  }

  is_called_for and not @has(kind, name, row)
}

// Returns the rows for which at least one of these names is due. It works on whole sets, so that a
// call with little to do doesn't have to look at each asset.
pub fn Tally.waiting(self, kind: Kind, names: [Text], missing: BitSet) -> BitSet {
  claim every row: Int {
    result.has(row) == any name in names { @is_due(kind, name, row, missing) }
  }

  var waiting = BitSet.new()
  for name in names { waiting.add_all(@rows_due(kind, name, missing)) }
  waiting
}

fn Tally.rows_due(self, kind: Kind, name: Str, missing: BitSet) -> BitSet {
  claim every row: Int { result.has(row) == @is_due(kind, name, row, missing) }

  var due = BitSet.new()
  match kind {
    :action => {
      due.add_all(missing)
      if @fired.get(name) is some(rows) { due.remove_all(rows) }
    }
    :withdrawal => {
      if @fired.get(name) is some(rows) { due.add_all(rows) }
      due.remove_all(missing)
      if @withdrawn.get(name) is some(rows) { due.remove_all(rows) }
    }
  }

  due
}
