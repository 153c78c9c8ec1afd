// Links the register's assets to their rooms.

import idmap { Groups, Id, NamedIdMap }

// One row of the register. `room` is where the asset is recorded as being.
pub data Asset { tag: Text, room: Text, custodian: Text? = none }

// Two rows of the register have this tag. Reading one of them would hide the loss of the other.
pub data DuplicateTag { tag: Text }

DuplicateTag is Shown {
  fn text(self) -> Text { "the register has more than one asset with the tag {@tag}" }
}

type Room {}

pub type Survey {
  assets: NamedIdMap<Text, Asset> = NamedIdMap.new(),
  rooms: NamedIdMap<Text, Room> = NamedIdMap.new(),
  homes: Groups<Room, Asset> = Groups.new(),
}
  claim @homes.joins(@rooms.by_id, @assets.by_id)

pub fn Survey.new(register: [Asset]) -> Survey fails DuplicateTag {
  var survey = Survey {}
  for asset in register {
    id = survey.assets.add(asset.tag, asset) else fail DuplicateTag { tag: asset.tag }
    room = survey.rooms.find_or_add_by(asset.room, _ => Room {})
    survey.homes.put(room, id)
  }

  survey
}

fn Survey.home_of(self, asset: Id<Asset>) -> Id<Room> {
  @homes.owner_of(asset) else panic("every asset is linked to its room as it's added")
}
