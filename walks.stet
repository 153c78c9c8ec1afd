// Where a team should walk next.

import ./survey { Asset, Finding, Status }

// A room, and those of its assets that are missing or unchecked, in the register's order.
pub data RoomToWalk { room: Text, assets: List<Asset> }

// Returns the rooms with the most to look for first. Ties go to the one that the findings name
// first.
pub fn rooms_to_walk(findings: [Finding]) -> List<RoomToWalk> {
  // Every row enters its room here, since one that needs no walk can still settle a tie.
  var by_room = Map<Text, List<Asset>>()
  for finding in findings {
    edit assets = by_room.get_or_insert(finding.asset.room, [])
    if needs_a_walk(finding.status) { assets.push(finding.asset) }
  }

  var rooms = by_room.filter_map((room, assets) => {
    if assets.is_empty() { none } else { RoomToWalk { room, assets } }
  })

  rooms.sort_by_int(room => -room.assets.size)
  rooms
}

table needs_a_walk(status: Status) -> Bool {
  :missing or :unchecked => true
  :found or :misplaced   => false
}
