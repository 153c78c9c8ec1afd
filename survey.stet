// Links the register's assets to their rooms, and the sweeps to both, and decides from those links
// what became of each asset.

import idmap { Groups, Id, IdMap, ManyToMany, NamedIdMap }

// One row of the register. `room` is where the asset is recorded as being.
pub data Asset { tag: Text, room: Text, custodian: Text? = none }

// One walk with a reader: the rooms that it covered, and every tag that it read on the way.
pub data Sweep { name: Text, rooms: List<Text>, tags: List<Text> }

pub type Status =
  | found      // A sweep that covered its room read it.
  | misplaced  // Its room was covered, but only sweeps of other rooms read it.
  | missing    // Its room was covered, and no sweep read it.
  | unchecked  // No sweep covered its room, whether or not one read it.

pub data Finding { asset: Asset, status: Status }

// Two rows of the register have this tag. Reading one of them would hide the loss of the other.
pub data DuplicateTag { tag: Text }

DuplicateTag is Shown {
  fn text(self) -> Text { "the register has more than one asset with the tag {@tag}" }
}

// The flag saves listing a room's sweeps again for each of its assets.
type Room { is_covered: Bool = false }

// `rooms` has only those that the register names, since covering any other settles nothing.
pub type Survey {
  assets: NamedIdMap<Text, Asset> = NamedIdMap.new(),
  rooms: NamedIdMap<Text, Room> = NamedIdMap.new(),
  sweeps: IdMap<Sweep> = IdMap.new(),
  homes: Groups<Room, Asset> = Groups.new(),
  covers: ManyToMany<Sweep, Room, ()> = ManyToMany.new(),
  reads: ManyToMany<Sweep, Asset, ()> = ManyToMany.new(),
}
  claim @homes.joins(@rooms.by_id, @assets.by_id)
  claim @covers.joins(@sweeps, @rooms.by_id)
  claim @reads.joins(@sweeps, @assets.by_id)

pub fn Survey.new(register: [Asset], sweeps: [Sweep]) -> Survey fails DuplicateTag {
  var survey = Survey {}
  for asset in register { survey.add_asset(asset) }
  for sweep in sweeps { survey.add_sweep(sweep) }
  survey
}

fn Survey.add_asset(edit self, asset: Asset) fails DuplicateTag {
  id = @assets.add(asset.tag, asset) else fail DuplicateTag { tag: asset.tag }
  room = @rooms.find_or_add_by(asset.room, _ => Room {})
  @homes.put(room, id)
}

// A sweep is only linked to the assets and rooms that are already there.
fn Survey.add_sweep(edit self, sweep: Sweep) {
  id = @sweeps.add(sweep)
  for name in sweep.rooms {
    room = @rooms.find(name) else continue
    _ = @covers.add(id, room, ())
    @rooms.at(room).is_covered = true
  }

  for tag in sweep.tags {
    asset = @assets.find(tag) else continue
    _ = @reads.add(id, asset, ())
  }
}

// Returns a finding for each asset, in the register's order.
pub fn Survey.findings(self) -> List<Finding> {
  @assets.by_id.ids().map(id => Finding { asset: @assets.at(id), status: @status_of(id) })
}

fn Survey.status_of(self, asset: Id<Asset>) -> Status {
  room = @home_of(asset)
  if not @rooms.at(room).is_covered { return :unchecked }

  readers = @reads.lefts_of(asset)
  if readers.is_empty() { return :missing }
  if readers.any(sweep => @covers.has(sweep, room)) { :found } else { :misplaced }
}

fn Survey.home_of(self, asset: Id<Asset>) -> Id<Room> {
  @homes.owner_of(asset) else panic("every asset is linked to its room as it's added")
}

pub fn Survey.sweeps_that_read(self, tag: Str) -> List<read Sweep> {
  var readers = List<read Sweep>()
  asset = @assets.find(tag) else return readers
  for id in @reads.lefts_of(asset) { readers.push(@sweeps.at(id)) }
  readers
}

pub fn Survey.unknown_tags(self) -> List<Text> {
  var unknown = Set<Text>()
  for sweep in @sweeps.values {
    for tag in sweep.tags {
      if @assets.find(tag) is none { _ = unknown.add(tag) }
    }
  }

  unknown.keys()
}
