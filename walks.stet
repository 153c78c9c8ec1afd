// Where a team should walk next.

import ./survey { Asset, Finding, Status }

// A room, and those of its assets that are missing or unchecked, in the register's order.
pub data RoomToWalk { room: Text, assets: List<Asset> }

// Returns the rooms with the most to look for first. Ties go to the one that the findings name
// first.
pub fn rooms_to_walk(findings: [Finding]) -> List<RoomToWalk> {
  claim are_the_rooms_to_walk(result, findings)

  var rooms = group_by_room(findings).filter(each => not each.assets.is_empty())

  // The sort is stable, so rooms that tie keep this order.
  prove every j in 0..rooms.size {
    every i in 0..j {
      first_row(rooms[i].room, findings) < first_row(rooms[j].room, findings)
    }
  }

  rooms.sort_by_int(each => -each.assets.size)
  rooms
}

// Returns every room, in the order first named, since a row that needs no walk can settle a tie.
fn group_by_room(findings: [Finding]) -> List<RoomToWalk> {
  claim every each in result { each.assets == left_in(each.room, findings) }
  claim every finding in findings {
    any each in result { each.room == finding.asset.room }
  }

  claim every j in 0..result.size {
    every i in 0..j {
      first_row(result[i].room, findings) < first_row(result[j].room, findings)
    }
  }

  var rooms = List<RoomToWalk>(), positions = Map<Text, Size>()
  for done, finding in findings {
    invariant every name: Text {
      if positions.get(name) is some(at) { at < rooms.size and rooms[at].room == name }
    }

    invariant every at, each in rooms { positions.get(each.room) == at }
    invariant every row in 0..done { positions.has(findings[row].asset.room) }
    invariant every each in rooms {
      each.assets == left_in(each.room, findings[..done]) and first_row(each.room, findings) < done
    }

    invariant every j in 0..rooms.size {
      every i in 0..j {
        first_row(rooms[i].room, findings) < first_row(rooms[j].room, findings)
      }
    }

    room = finding.asset.room
    prove every name: Text {
      left_in(name, findings[..done + 1])
        == left_in(name, findings[..done])
          + if name == room and is_left(finding) { [finding.asset] } else { [] }
    } by {
      one_more(name, findings, done)
    }

    if not positions.has(room) {
      prove first_row(room, findings) == done and left_in(room, findings[..done]).is_empty()
      positions[room] = rooms.size
      rooms.push(RoomToWalk { room, assets: [] })
    }

    if needs_a_walk(finding.status) { rooms[positions[room]].assets.push(finding.asset) }
  }

  rooms
}

table needs_a_walk(status: Status) -> Bool {
  :missing or :unchecked => true
  :found or :misplaced   => false
}

pub spec fn are_the_rooms_to_walk(rooms: [RoomToWalk], findings: [Finding]) -> Bool {
  are_right = every each in rooms {
    each.assets == left_in(each.room, findings) and each.assets.size > 0
  }

  are_all = every finding in findings {
    if is_left(finding) {
      any each in rooms { each.room == finding.asset.room }
    }
  }

  are_right and are_all and every j in 0..rooms.size {
    every i in 0..j { comes_first(rooms[i], rooms[j], findings) }
  }
}

spec fn is_left(finding: Finding) -> Bool { finding.status is :missing | :unchecked }

spec fn left_in(room: Text, findings: [Finding]) -> [Asset] {
  findings
    .filter(finding => finding.asset.room == room and is_left(finding))
    .map(finding => finding.asset)
}

spec fn first_row(room: Text, findings: [Finding]) -> Int {
  findings.find_where(finding => finding.asset.room == room) else findings.size
}

spec fn comes_first(a: RoomToWalk, b: RoomToWalk, findings: [Finding]) -> Bool {
  a.assets.size > b.assets.size
    or (a.assets.size == b.assets.size
      and first_row(a.room, findings) < first_row(b.room, findings))
}

proof fn one_more(room: Text, findings: [Finding], row: Int) {
  require 0 <= row < findings.size
  claim left_in(room, findings[..row + 1])
    == left_in(room, findings[..row])
      + if findings[row].asset.room == room and is_left(findings[row]) {
        [findings[row].asset]
      } else {
        []
      }
}
