// Links the register's assets to their rooms, and the sweeps to both, and decides from those links
// what became of each asset.

import bitset { BitSet }
import idmap { Groups, Id, IdMap, ManyToMany, NamedIdMap }

// One row of the register. `room` is where the asset is recorded as being.
pub data Asset { tag: Text, room: Text, custodian: Text? = none }

// One walk with a reader: the rooms that it covered, and every tag that it read on the way.
pub data Sweep { name: Text, rooms: List<Text>, tags: List<Text> }

pub type Status =
  | found      // A sweep that covered its room read it.
  | misplaced  // Its room was covered, but only sweeps of other rooms read it.
  | missing    // Its room was covered, and no sweep read it.
  | unchecked  // No sweep covered its room, whether or not one read it.

pub data Finding { asset: Asset, status: Status }

// Two rows of the register have this tag. Reading one of them would hide the loss of the other.
pub data DuplicateTag { tag: Text }

DuplicateTag is Shown {
  fn text(self) -> Text { "the register has more than one asset with the tag {@tag}" }
}

// A retag was refused, since no asset has this as its present tag.
pub data NoSuchAsset { tag: Text }

NoSuchAsset is Shown {
  fn text(self) -> Text { "no asset has the tag {@tag}" }
}

// A retag was refused, since another asset has this tag.
pub data TagInUse { tag: Text }

TagInUse is Shown {
  fn text(self) -> Text { "another asset has the tag {@tag}" }
}

// Whether an asset was read by no sweep, only by those of other rooms, or by one of its own room.
pub type Sighting = unseen | elsewhere | at_home

// The flag saves listing a room's sweeps again for each of its assets.
type Room { name: Text, is_covered: Bool = false }

// `rooms` has only those that the register names, since covering any other settles nothing.
pub type Survey {
  assets: NamedIdMap<Text, Asset> = NamedIdMap.new(),
  rooms: NamedIdMap<Text, Room> = NamedIdMap.new(),
  sweeps: IdMap<Sweep> = IdMap.new(),
  homes: Groups<Room, Asset> = Groups.new(),
  covers: ManyToMany<Sweep, Room, ()> = ManyToMany.new(),

  // For each tag that's been read, the positions of the sweeps that read it. Unknown tags are here
  // too, since a retag may give one to an asset.
  readers: Map<Text, List<Size>> = Map(),

  // For each row that's been retagged, how it had been seen by then. That stands in until its new
  // tag is read, since an asset that a sweep read must never be reported missing.
  seen_before_retag: Map<Int, Sighting> = Map(),
}
  claim @homes.joins(@rooms.by_id, @assets.by_id)
  claim @covers.joins(@sweeps, @rooms.by_id)

  // An asset is found by its tag, and a room by its name.
  claim every id: Id<Asset> {
    if @assets.has(id) { @assets.find(@assets.at(id).tag) == id }
  }
  claim every tag: Text {
    if @assets.find(tag) is some(id) { @assets.at(id).tag == tag }
  }
  claim every id: Id<Room> {
    if @rooms.has(id) { @rooms.find(@rooms.at(id).name) == id }
  }
  claim every name: Text {
    if @rooms.find(name) is some(id) { @rooms.at(id).name == name }
  }

  // The links say just what the register and the sweeps do.
  claim every id: Id<Asset> {
    if @assets.has(id) {
      @homes.owner_of(id) is some(room)
        and @rooms.has(room)
        and @rooms.at(room).name == @assets.at(id).room
    }
  }
  claim every sweep: Id<Sweep> {
    every room: Id<Room> {
      if @sweeps.has(sweep) and @rooms.has(room) {
        @covers.has(sweep, room) == @sweeps.at(sweep).rooms.has(@rooms.at(room).name)
      }
    }
  }
  claim every tag: Text {
    every at: Size {
      @readers_of(tag).has(at) == (at < @sweeps.values.size and @sweeps.values[at].tags.has(tag))
    }
  }
  claim every room: Id<Room> {
    if @rooms.has(room) {
      @rooms.at(room).is_covered == is_covered(@rooms.at(room).name, @sweeps.values)
    }
  }

pub spec fn is_covered(room: Text, sweeps: [Sweep]) -> Bool {
  any sweep in sweeps { sweep.rooms.has(room) }
}

pub spec fn was_read(tag: Text, sweeps: [Sweep]) -> Bool {
  any sweep in sweeps { sweep.tags.has(tag) }
}

pub spec fn was_read_in_its_room(asset: Asset, sweeps: [Sweep]) -> Bool {
  any sweep in sweeps { sweep.rooms.has(asset.room) and sweep.tags.has(asset.tag) }
}

pub spec fn is_registered(tag: Text, register: [Asset]) -> Bool {
  any asset in register { asset.tag == tag }
}

pub spec fn is_repeated(tag: Text, register: [Asset]) -> Bool {
  any j in 0..register.size { register[j].tag == tag and is_registered(tag, register[..j]) }
}

pub spec fn has_distinct_tags(assets: [Asset]) -> Bool {
  every j in 0..assets.size {
    every i in 0..j { assets[i].tag != assets[j].tag }
  }
}

// An asset goes by the reads of its tag, or if there are none, by how it was seen before its retag.
pub spec fn sighting(asset: Asset, before_retag: Sighting, sweeps: [Sweep]) -> Sighting {
  if not was_read(asset.tag, sweeps) { return before_retag }
  if was_read_in_its_room(asset, sweeps) { :at_home } else { :elsewhere }
}

pub spec fn is_right(finding: Finding, before_retag: Sighting, sweeps: [Sweep]) -> Bool {
  is_swept = is_covered(finding.asset.room, sweeps)
  seen = sighting(finding.asset, before_retag, sweeps)
  match finding.status {
    :found => is_swept and seen == :at_home
    :misplaced => is_swept and seen == :elsewhere
    :missing => is_swept and seen == :unseen
    :unchecked => not is_swept
  }
}

pub spec fn Survey.register(self) -> [Asset] { @assets.by_id.values }
pub spec fn Survey.all_sweeps(self) -> [Sweep] { @sweeps.values }

fn Survey.readers_of(self, tag: Str) -> [Size] { @readers.get(tag) else [] }

pub fn Survey.before_retag(self, row: Int) -> Sighting { @seen_before_retag.get(row) else :unseen }

// Whether there's a finding for each asset, in the register's order, and each has the right status.
pub spec fn Survey.agrees_with(self, findings: [Finding]) -> Bool {
  findings.size == @register().size and every row, finding in findings {
    finding.asset == @register()[row] and is_right(finding, @before_retag(row), @all_sweeps())
  }
}

pub fn Survey.new(register: [Asset], sweeps: [Sweep]) -> Survey fails DuplicateTag {
  claim succeeds == has_distinct_tags(register)
  claim if fails DuplicateTag { tag } { is_repeated(tag, register) }
  claim if succeeds {
    result.register() == register and result.all_sweeps() == sweeps
  }

  claim if succeeds {
    every row: Int { result.before_retag(row) == :unseen }
  }

  var survey = Survey {}
  for at, asset in register {
    invariant survey.register() == register[..at] and survey.all_sweeps().is_empty()
    invariant has_distinct_tags(register[..at])

    survey.add_asset(asset)
  }

  for at, sweep in sweeps {
    invariant survey.register() == register and survey.all_sweeps() == sweeps[..at]

    survey.add_sweep(sweep)
  }

  survey
}

fn Survey.add_asset(edit self, asset: Asset) fails DuplicateTag {
  // The sweeps that were already there wouldn't be linked to its room.
  proved require @sweeps.values.is_empty()
  claim fails == any other in (old self).register() { other.tag == asset.tag }
  claim if succeeds { @register() == (old self).register() + [asset] }

  id = @assets.add(asset.tag, asset) else fail DuplicateTag { tag: asset.tag }
  room = @rooms.find_or_add_by(asset.room, _ => Room { name: asset.room })
  @homes.put(room, id)
}

fn Survey.add_sweep(edit self, sweep: Sweep) {
  claim @all_sweeps() == (old self).all_sweeps() + [sweep]

  position = @sweeps.size()
  id = @sweeps.add(sweep)
  for at, name in sweep.rooms {
    invariant every key: Text { @rooms.find(key) == (old @rooms).find(key) }
    invariant every room: Id<Room> { @rooms.has(room) == (old @rooms).has(room) }
    invariant every room: Id<Room> {
      if @rooms.has(room) {
        before = (old @rooms).at(room)
        @rooms.at(room).name == before.name
          and @rooms.at(room).is_covered
            == (before.is_covered or sweep.rooms[..at].has(before.name))
      }
    }

    invariant every other: Id<Sweep> {
      every room: Id<Room> {
        @covers.has(other, room)
          == ((old @covers).has(other, room)
            or (other == id and @rooms.has(room) and sweep.rooms[..at].has(@rooms.at(room).name)))
      }
    }

    room = @rooms.find(name) else continue
    _ = @covers.add(id, room, ())
    @rooms.at(room).is_covered = true
  }

  for at, tag in sweep.tags {
    invariant every other: Text {
      every reader: Size {
        @readers_of(other).has(reader)
          == ((old self).readers_of(other).has(reader)
            or (reader == position and sweep.tags[..at].has(other)))
      }
    }

    edit readers = @readers.get_or_insert(tag, [])
    if readers.last() != position { readers.push(position) }
  }
}

// Adds sweeps, and returns the rows of `findings` that may now be wrong. It looks only at the tags
// that they read and the rooms that they're the first to cover.
pub fn Survey.add_sweeps(edit self, sweeps: [Sweep], findings: [Finding]) -> BitSet {
  proved require @agrees_with(findings)
  claim @register() == (old self).register() and @all_sweeps() == (old self).all_sweeps() + sweeps
  claim every row: Int { @before_retag(row) == (old self).before_retag(row) }
  claim every row: Int {
    if result.has(row) { 0 <= row < findings.size }
  }

  claim every row, finding in findings {
    result.has(row) or is_right(finding, @before_retag(row), @all_sweeps())
  }

  var stale = BitSet.new()
  for sweep in sweeps {
    // The findings are from before this call, but one that isn't marked is still right, so it can
    // be judged against the next sweep.
    invariant every row, finding in findings {
      stale.has(row) or is_right(finding, @before_retag(row), @all_sweeps())
    }

    @mark_newly_covered(sweep, edit stale)
    @mark_turned_up(sweep, findings, edit stale)
    @add_sweep(sweep)
  }

  stale
}

// Whether this sweep's reads may change a finding that was right before it.
spec fn turns_up(finding: Finding, before_retag: Sighting, sweep: Sweep) -> Bool {
  is_home = sweep.rooms.has(finding.asset.room)
  sweep.tags.has(finding.asset.tag)
    and (finding.status == :missing
      or (finding.status == :misplaced and is_home)
      or (finding.status == :found and before_retag == :at_home and not is_home))
}

fn Survey.mark_newly_covered(self, sweep: Sweep, edit rows: BitSet) {
  claim @only_gains(rows, old rows)
  claim every row, asset in @register() {
    rows.has(row) or is_covered(asset.room, @all_sweeps()) or not sweep.rooms.has(asset.room)
  }

  names = Set.of(sweep.rooms).keys()
  for done, name in names {
    invariant every id: Id<Asset> {
      if @assets.has(id) and names[..done].has(@assets.at(id).room) {
        rows.has(@assets.by_id.position_of(id)) or is_covered(@assets.at(id).room, @all_sweeps())
      }
    }

    room = @rooms.find(name) else continue
    if @rooms.at(room).is_covered { continue }

    spec earlier = rows
    members = @homes.members_of(room)
    for at, asset in members {
      invariant @only_gains(rows, earlier)
      invariant every i in 0..at { rows.has(@assets.by_id.position_of(members[i])) }

      rows.add(@assets.by_id.position_of(asset))
    }
  }

  prove every row, asset in @register() {
    id = @assets.by_id.id_at(row)
    @assets.has(id) and @assets.at(id) == asset and @assets.by_id.position_of(id) == row
  }
}

// It leaves out a read that changes nothing, since working out a status visits all of an asset's
// readers, and a tag beside a corridor may be read on every walk.
fn Survey.mark_turned_up(self, sweep: Sweep, findings: [Finding], edit rows: BitSet) {
  proved require findings.size == @register().size
  proved require every row, finding in findings { finding.asset == @register()[row] }
  claim @only_gains(rows, old rows)
  claim every row, finding in findings {
    rows.has(row) or not turns_up(finding, @before_retag(row), sweep)
  }

  prove every row, finding in findings {
    id = @assets.by_id.id_at(row)
    @assets.find(finding.asset.tag) == id and @assets.by_id.position_of(id) == row
  }

  rooms = Set.of(sweep.rooms)
  for at, tag in sweep.tags {
    invariant @only_gains(rows, old rows)
    invariant every other, finding in findings {
      if sweep.tags[..at].has(finding.asset.tag)
          and turns_up(finding, @before_retag(other), sweep) {
        rows.has(other)
      }
    }

    asset = @assets.find(tag) else continue
    row = @assets.by_id.position_of(asset)
    is_news = match findings[row].status {
      :missing => true
      :misplaced => rooms.has(findings[row].asset.room)

      // It may be found only by an earlier tag, which stops counting once this one is read.
      :found => @before_retag(row) == :at_home and not rooms.has(findings[row].asset.room)
      :unchecked => false
    }

    if is_news { rows.add(row) }
  }
}

// Whether `rows` has all of `earlier`, and otherwise only rows of the register.
spec fn Survey.only_gains(self, rows: BitSet, earlier: BitSet) -> Bool {
  every row: Int {
    rows.has(row) == earlier.has(row) or (rows.has(row) and 0 <= row < @register().size)
  }
}

// Gives an asset a new tag, and returns its row.
pub fn Survey.retag(edit self, tag: Str, new_tag: Str) -> Size fails NoSuchAsset | TagInUse {
  spec register = (old self).register()
  claim (fails NoSuchAsset { .. }) == not is_registered(tag, register)
  claim (fails TagInUse { .. })
    == (is_registered(tag, register) and new_tag != tag and is_registered(new_tag, register))
  claim if fails NoSuchAsset { tag: named } { named == tag }
  claim if fails TagInUse { tag: named } { named == new_tag }
  claim if fails or new_tag == tag { identical(self, old self) }

  claim @all_sweeps() == (old self).all_sweeps()
  claim if succeeds {
    result < register.size
      and register[result].tag == tag
      and @register() == register.with_item_at(result, Asset { ..register[result], tag: new_tag })
  }

  claim if succeeds and new_tag != tag {
    every row: Int {
      @before_retag(row)
        == if row == result {
          sighting(register[row], (old self).before_retag(row), @all_sweeps())
        } else {
          (old self).before_retag(row)
        }
    }
  }

  proof finds_just_the_registered(self)

  asset = @assets.find(tag) else fail NoSuchAsset { tag }
  row = @assets.by_id.position_of(asset)
  if new_tag == tag { return row }

  seen = @sighting_of(asset)
  if not @assets.rename(asset, new_tag) { fail TagInUse { tag: new_tag } }
  @assets.at(asset).tag = new_tag
  @seen_before_retag[row] = seen
  row
}

pub fn Survey.status_at(self, row: Size) -> Status {
  proved require row < @register().size
  claim is_right(
    Finding { asset: @register()[row], status: result },
    @before_retag(row),
    @all_sweeps(),
  )

  @status_of(@assets.by_id.id_at(row))
}

// Returns a finding for each asset, in the register's order.
pub fn Survey.findings(self) -> List<Finding> {
  claim @agrees_with(result)

  List.filled_by(@assets.by_id.size(), position => {
    id = @assets.by_id.id_at(position)
    Finding { asset: @assets.at(id), status: @status_of(id) }
  })
}

fn Survey.status_of(self, asset: Id<Asset>) -> Status {
  proved require @assets.has(asset)
  spec before_retag = @before_retag(@assets.by_id.position_of(asset))
  claim is_right(Finding { asset: @assets.at(asset), status: result }, before_retag, @all_sweeps())

  if not @rooms.at(@home_of(asset)).is_covered { return :unchecked }

  match @sighting_of(asset) {
    :unseen => :missing
    :elsewhere => :misplaced
    :at_home => :found
  }
}

fn Survey.sighting_of(self, asset: Id<Asset>) -> Sighting {
  proved require @assets.has(asset)
  spec before_retag = @before_retag(@assets.by_id.position_of(asset))
  claim result == sighting(@assets.at(asset), before_retag, @all_sweeps())

  readers = @readers_of(@assets.at(asset).tag)
  if readers.is_empty() { return @before_retag(@assets.by_id.position_of(asset)) }

  room = @home_of(asset)
  if readers.any(at => @covers.has(@sweeps.id_at(at), room)) { :at_home } else { :elsewhere }
}

fn Survey.home_of(self, asset: Id<Asset>) -> Id<Room> {
  @homes.owner_of(asset) else panic("every asset is linked to its room as it's added")
}

pub fn Survey.sweeps_that_read(self, tag: Str) -> List<read Sweep> {
  claim every sweep: Sweep {
    result.has(sweep)
      == (is_registered(tag, @register()) and @all_sweeps().has(sweep) and sweep.tags.has(tag))
  }

  proof finds_just_the_registered(self)

  var readers = List<read Sweep>()
  if @assets.find(tag) is none { return readers }

  positions = @readers_of(tag)
  for at, position in positions {
    invariant readers.size == at and every i in 0..at { readers[i] == @sweeps.values[positions[i]] }

    readers.push(@sweeps.values[position])
  }

  readers
}

pub fn Survey.unknown_tags(self) -> List<Text> {
  claim every tag: Text {
    result.has(tag) == (was_read(tag, @all_sweeps()) and not is_registered(tag, @register()))
  }

  claim result.all_distinct(tag => tag)

  proof finds_just_the_registered(self)

  var unknown = Set<Text>()
  for done, sweep in @sweeps.values {
    invariant every other: Text {
      unknown.has(other)
        == (@assets.find(other) is none and was_read(other, @sweeps.values[..done]))
    }

    for at, tag in sweep.tags {
      invariant every other: Text {
        is_seen = was_read(other, @sweeps.values[..done]) or sweep.tags[..at].has(other)
        unknown.has(other) == (@assets.find(other) is none and is_seen)
      }

      if @assets.find(tag) is none { _ = unknown.add(tag) }
    }
  }

  unknown.keys()
}

proof fn finds_just_the_registered(survey: Survey) {
  claim every tag: Text {
    (survey.assets.find(tag) is not none) == is_registered(tag, survey.register())
  }

  prove every i, asset in survey.register() {
    survey.assets.at(survey.assets.by_id.id_at(i)) == asset
  }
}
