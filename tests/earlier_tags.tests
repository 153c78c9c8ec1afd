// Audits with retags, compared with audits that never had any. These need no model of a retag, so
// they can't share its mistakes.

import assetsweep { Asset, Reconciliation, Sweep, reconcile }
import ./helpers/audits { readers }

type Room = lab | shop | hall
type Row = Int where 0 <= it < 3
type Edition = Int where 0 <= it < 3
data Label { row: Row, edition: Edition }
type Rooms = List<Room> where it.size <= 2
type Labels = List<Label> where it.size <= 3
data Walk { rooms: Rooms, labels: Labels }

fn tag_of(row: Int, edition: Int) -> Text { "{row}.{edition}" }

// Each asset has the label of this edition.
fn register_of(homes: [Room; 3], editions: [Int; 3]) -> List<Asset> {
  List.filled_by(3, row => Asset { tag: tag_of(row, editions[row]), room: homes[row].name })
}

fn Walk.sweep(self, number: Int, tag: fn(Label) -> Text) -> Sweep {
  Sweep { name: "walk {number}", rooms: @rooms.map(room => "{room.name}"), tags: @labels.map(tag) }
}

fn as_printed(label: Label) -> Text { tag_of(label.row, label.edition) }

fn expect_same_answers(actual: Reconciliation, expected: Reconciliation) {
  expect actual.findings == expected.findings
  expect actual.unknown_tags() == expected.unknown_tags()
  expect actual.rooms_to_walk() == expected.rooms_to_walk()
  for row in 0..3 {
    for edition in 0..3 {
      expect readers(actual, tag_of(row, edition)) == readers(expected, tag_of(row, edition))
    }
  }
}

// An asset that's relabeled gets its next edition, so no tag is used twice.
type Step = add(Walk) | relabel(Row)

test "in any order of calls, a read of an earlier tag is as good as one of the present tag" (
  homes: [Room; 3],
  steps: List<Step>,
) {
  var editions = [0; 3], walks = List<Walk>()
  var reconciliation = reconcile(register_of(homes, editions), [])
  for step in steps {
    match step {
      :add(walk) => {
        _ = reconciliation.add_sweeps([walk.sweep(walks.size, as_printed)])
        walks.push(walk)
      }
      :relabel(row) => {
        _ = reconciliation.retag(tag_of(row, editions[row]), tag_of(row, editions[row] + 1))
        editions[row] += 1
      }
    }

    // The same walks, had each asset worn its present label all along.
    sweeps = List.filled_by(walks.size, i => walks[i].sweep(i, label => {
      tag_of(label.row, max(label.edition, editions[label.row]))
    }))

    expect_same_answers(reconciliation, reconcile(register_of(homes, editions), sweeps))
  }
}

// A mistake gives one asset the label of an asset that isn't in the register.
type Mistake = add(Walk) | mislabel

test "once mistaken retags are undone, it's as if they'd never been made" (
  homes: [Room; 3],
  is_relabeled_first: Bool,
  mistakes: List<Mistake>,
) {
  register = register_of(homes, [0; 3]).filter(asset => asset.tag != tag_of(2, 0))
  var mistaken = reconcile(register, []), careful = reconcile(register, [])
  right_tag = tag_of(0, Int(is_relabeled_first))
  _ = mistaken.retag(tag_of(0, 0), right_tag)
  _ = careful.retag(tag_of(0, 0), right_tag)

  var tag = copy right_tag, count = 0
  for number, mistake in mistakes {
    match mistake {
      :add(walk) => {
        _ = mistaken.add_sweeps([walk.sweep(number, as_printed)])
        _ = careful.add_sweeps([walk.sweep(number, as_printed)])
      }
      :mislabel => {
        _ = mistaken.retag(tag, tag_of(2, count))
        tag = tag_of(2, count)
        count += 1
      }
    }
  }

  _ = mistaken.retag(tag, right_tag)
  expect_same_answers(mistaken, careful)

  // The undone tags are free, and bring their reads to the asset that really has them.
  for edition in 0..count {
    tag = careful.findings[1].asset.tag
    expect mistaken.retag(tag, tag_of(2, edition)) == careful.retag(tag, tag_of(2, edition))
    expect_same_answers(mistaken, careful)
  }
}
