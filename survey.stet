// Links the register's assets to their rooms, and the sweeps to both, and decides from those links
// what became of each asset.
//
// An asset is known by its row in the register, and a sweep by its position among the sweeps, since
// those can index a list or a bit set, and give the order of the answers. Use an id only to make or
// follow a link in `homes` or `covers`, and convert with `id_at` and `position_of`. No id leaves
// this module, and nothing is ever removed, so rows and positions don't change.

import bitset { BitSet }
import idmap { Groups, Id, IdMap, ManyToMany, NamedIdMap }
import ./tag_index { TagIndex, after_retag }

// One row of the register. `room` is where the asset is recorded as being.
pub data Asset { tag: Text, room: Text, custodian: Text? = none }

// One walk with a reader: the rooms that it covered, and every tag that it read on the way.
pub data Sweep { name: Text, rooms: List<Text>, tags: List<Text> }

pub type Status =
  | found      // A sweep that covered its room read it.
  | misplaced  // Its room was covered, but only sweeps of other rooms read it.
  | missing    // Its room was covered, and no sweep read it.
  | unchecked  // No sweep covered its room, whether or not one read it.

pub data Finding { asset: Asset, status: Status }

// Two rows of the register have this tag. Reading one of them would hide the loss of the other.
pub data DuplicateTag { tag: Text }

DuplicateTag is Shown {
  fn text(self) -> Text { "the register has more than one asset with the tag {@tag}" }
}

// A retag was refused, since no asset has this as its present tag.
pub data NoSuchAsset { tag: Text }

NoSuchAsset is Shown {
  fn text(self) -> Text { "no asset has the tag {@tag}" }
}

// A retag was refused, since another asset has this as its present tag or an earlier one.
pub data TagInUse { tag: Text }

TagInUse is Shown {
  fn text(self) -> Text { "another asset has the tag {@tag}" }
}

// The flag saves listing a room's sweeps again for each of its assets.
type Room { name: Text, is_covered: Bool = false }

pub type Survey {
  // The register as it now stands, which the links refer to and the findings are proved against.
  assets: IdMap<Asset> = IdMap.new(),

  // An Asset has no place for earlier tags, and an IdMap can't be searched by tag. The present tags
  // are here too, so that one lookup finds the asset that a read belongs to.
  tag_index: TagIndex = TagIndex.new(),

  // Only those that the register names, since covering any other settles nothing.
  rooms: NamedIdMap<Text, Room> = NamedIdMap.new(),
  sweeps: IdMap<Sweep> = IdMap.new(),
  homes: Groups<Room, Asset> = Groups.new(),
  covers: ManyToMany<Sweep, Room, ()> = ManyToMany.new(),

  // For each tag that's been read, the positions of the sweeps that read it. Unknown tags are here
  // too, since a retag may give one to an asset.
  readers: Map<Text, List<Size>> = Map(),
}
  claim @homes.joins(@rooms.by_id, @assets)
  claim @covers.joins(@sweeps, @rooms.by_id)

  // Each asset's last tag is its present one.
  claim @tag_index.by_row.size == @assets.values.size
  claim every row, asset in @assets.values { @tag_index.tags_of(row).last() == asset.tag }

  // A room is found by its name.
  claim every id: Id<Room> {
    if @rooms.has(id) { @rooms.find(@rooms.at(id).name) == id }
  }
  claim every name: Text {
    if @rooms.find(name) is some(id) { @rooms.at(id).name == name }
  }

  // The links say just what the register and the sweeps do.
  claim every id: Id<Asset> {
    if @assets.has(id) {
      @homes.owner_of(id) is some(room)
        and @rooms.has(room)
        and @rooms.at(room).name == @assets.at(id).room
    }
  }
  claim every sweep: Id<Sweep> {
    every room: Id<Room> {
      if @sweeps.has(sweep) and @rooms.has(room) {
        @covers.has(sweep, room) == @sweeps.at(sweep).rooms.has(@rooms.at(room).name)
      }
    }
  }
  claim every tag: Text {
    every position: Size {
      has_reader(@readers, tag, position)
        == (position < @sweeps.values.size and @sweeps.values[position].tags.has(tag))
    }
  }
  claim every room: Id<Room> {
    if @rooms.has(room) {
      @rooms.at(room).is_covered == is_covered(@rooms.at(room).name, @sweeps.values)
    }
  }

spec fn has_reader(readers: Map<Text, List<Size>>, tag: Text, position: Size) -> Bool {
  readers.get(tag) is some(positions) and positions.has(position)
}

pub spec fn is_covered(room: Text, sweeps: [Sweep]) -> Bool {
  any sweep in sweeps { sweep.rooms.has(room) }
}

pub spec fn reads_any(sweep: Sweep, tags: [Text]) -> Bool {
  any tag in tags { sweep.tags.has(tag) }
}

// Whether a sweep read any of these tags, such as those of one asset.
pub spec fn was_read(tags: [Text], sweeps: [Sweep]) -> Bool {
  any sweep in sweeps { reads_any(sweep, tags) }
}

pub spec fn was_read_in(room: Text, tags: [Text], sweeps: [Sweep]) -> Bool {
  any sweep in sweeps { sweep.rooms.has(room) and reads_any(sweep, tags) }
}

pub spec fn is_registered(tag: Text, register: [Asset]) -> Bool {
  any asset in register { asset.tag == tag }
}

pub spec fn is_repeated(tag: Text, register: [Asset]) -> Bool {
  any j in 0..register.size { register[j].tag == tag and is_registered(tag, register[..j]) }
}

pub spec fn has_distinct_tags(assets: [Asset]) -> Bool {
  every j in 0..assets.size {
    every i in 0..j { assets[i].tag != assets[j].tag }
  }
}

pub spec fn is_right(finding: Finding, tags: [Text], sweeps: [Sweep]) -> Bool {
  is_swept = is_covered(finding.asset.room, sweeps)
  is_at_home = was_read_in(finding.asset.room, tags, sweeps)
  match finding.status {
    :found => is_swept and is_at_home
    :misplaced => is_swept and was_read(tags, sweeps) and not is_at_home
    :missing => is_swept and not was_read(tags, sweeps)
    :unchecked => not is_swept
  }
}

pub spec fn Survey.register(self) -> [Asset] { @assets.values }
pub spec fn Survey.all_sweeps(self) -> [Sweep] { @sweeps.values }

// A row's earlier tags, oldest first, and then its present one.
pub spec fn Survey.tags_of(self, row: Int) -> [Text] { @tag_index.tags_of(row) }

// Whether this is any asset's present tag or an earlier one.
pub spec fn Survey.knows(self, tag: Text) -> Bool {
  any row in 0..@register().size { @tags_of(row).has(tag) }
}

// Whether `new_tag` belongs to an asset other than the one whose present tag is `tag`.
pub spec fn Survey.is_taken(self, new_tag: Text, tag: Text) -> Bool {
  any row, asset in @register() { asset.tag != tag and @tags_of(row).has(new_tag) }
}

// Whether this sweep read any tag of the asset whose present tag is `tag`.
pub spec fn Survey.is_reader(self, sweep: Sweep, tag: Text) -> Bool {
  @all_sweeps().has(sweep)
    and any row, asset in @register() { asset.tag == tag and reads_any(sweep, @tags_of(row)) }
}

fn Survey.readers_of(self, tag: Str) -> [Size] { @readers.get(tag) else [] }

// Returns the row of the asset that has this as its present tag.
fn Survey.row_of(self, tag: Str) -> Size? {
  claim every row, asset in @register() { (result == row) == (asset.tag == tag) }
  claim if result is some(row) { row < @register().size }

  row = try @tag_index.owner(tag)
  if @assets.values[row].tag == tag { row } else { none }
}

// Whether there's a finding for each asset, in the register's order, and each has the right status.
pub spec fn Survey.agrees_with(self, findings: [Finding]) -> Bool {
  findings.size == @register().size and every row, finding in findings {
    finding.asset == @register()[row] and is_right(finding, @tags_of(row), @all_sweeps())
  }
}

pub fn Survey.new(register: [Asset], sweeps: [Sweep]) -> Survey fails DuplicateTag {
  claim succeeds == has_distinct_tags(register)
  claim if fails DuplicateTag { tag } { is_repeated(tag, register) }
  claim if succeeds {
    result.register() == register and result.all_sweeps() == sweeps
  }

  claim if succeeds {
    every row, asset in register { result.tags_of(row) == [asset.tag] }
  }

  var survey = Survey {}
  for done, asset in register {
    invariant survey.register() == register[..done] and survey.all_sweeps().is_empty()
    invariant has_distinct_tags(register[..done])
    invariant every row in 0..done { survey.tags_of(row) == [register[row].tag] }

    survey.add_asset(asset)
  }

  for position, sweep in sweeps {
    invariant survey.register() == register and survey.all_sweeps() == sweeps[..position]

    survey.add_sweep(sweep)
  }

  survey
}

fn Survey.add_asset(edit self, asset: Asset) fails DuplicateTag {
  // The sweeps that were already there wouldn't be linked to its room.
  proved require @sweeps.values.is_empty()
  claim fails == (old self).knows(asset.tag)
  claim if succeeds { @register() == (old self).register() + [asset] }

  if @tag_index.owner(asset.tag) is not none { fail DuplicateTag { tag: asset.tag } }

  @tag_index.add_row(asset.tag)
  id = @assets.add(asset)
  room = @rooms.find_or_add_by(asset.room, _ => Room { name: asset.room })
  @homes.put(room, id)
}

fn Survey.add_sweep(edit self, sweep: Sweep) {
  claim @all_sweeps() == (old self).all_sweeps() + [sweep]

  position = @sweeps.size()
  id = @sweeps.add(sweep)
  for at, name in sweep.rooms {
    invariant every key: Text { @rooms.find(key) == (old @rooms).find(key) }
    invariant every room: Id<Room> { @rooms.has(room) == (old @rooms).has(room) }
    invariant every room: Id<Room> {
      if @rooms.has(room) {
        before = (old @rooms).at(room)
        @rooms.at(room).name == before.name
          and @rooms.at(room).is_covered
            == (before.is_covered or sweep.rooms[..at].has(before.name))
      }
    }

    invariant every other: Id<Sweep> {
      every room: Id<Room> {
        @covers.has(other, room)
          == ((old @covers).has(other, room)
            or (other == id and @rooms.has(room) and sweep.rooms[..at].has(@rooms.at(room).name)))
      }
    }

    room = @rooms.find(name) else continue
    _ = @covers.add(id, room, ())
    @rooms.at(room).is_covered = true
  }

  add_reader(edit @readers, sweep.tags, position)
}

fn add_reader(edit readers: Map<Text, List<Size>>, tags: [Text], newest: Size) {
  claim every tag: Text {
    every position: Size {
      has_reader(readers, tag, position)
        == (has_reader(old readers, tag, position) or (position == newest and tags.has(tag)))
    }
  }

  for done, tag in tags {
    invariant every other: Text {
      every position: Size {
        has_reader(readers, other, position)
          == (has_reader(old readers, other, position)
            or (position == newest and tags[..done].has(other)))
      }
    }

    edit positions = readers.get_or_insert(tag, [])
    if positions.last() != newest { positions.push(newest) }
  }
}

// Adds sweeps, and returns the rows of `findings` that may now be wrong. It looks only at the tags
// that they read and the rooms that they're the first to cover.
pub fn Survey.add_sweeps(edit self, sweeps: [Sweep], findings: [Finding]) -> BitSet {
  proved require @agrees_with(findings)
  claim @register() == (old self).register() and @all_sweeps() == (old self).all_sweeps() + sweeps
  claim every row: Int { @tags_of(row) == (old self).tags_of(row) }
  claim every row: Int {
    if result.has(row) { 0 <= row < findings.size }
  }

  claim every row, finding in findings {
    result.has(row) or is_right(finding, @tags_of(row), @all_sweeps())
  }

  var stale = BitSet.new()
  for sweep in sweeps {
    // The findings are from before this call, but one that isn't marked is still right, so it can
    // be judged against the next sweep.
    invariant every row, finding in findings {
      stale.has(row) or is_right(finding, @tags_of(row), @all_sweeps())
    }

    @mark_newly_covered(sweep, edit stale)
    @mark_turned_up(sweep, findings, edit stale)
    @add_sweep(sweep)
  }

  stale
}

// Whether this sweep's reads may change a finding that was right before it.
spec fn turns_up(finding: Finding, tags: [Text], sweep: Sweep) -> Bool {
  is_home = sweep.rooms.has(finding.asset.room)
  reads_any(sweep, tags)
    and (finding.status == :missing or (finding.status == :misplaced and is_home))
}

fn Survey.mark_newly_covered(self, sweep: Sweep, edit rows: BitSet) {
  claim @only_gains(rows, old rows)
  claim every row, asset in @register() {
    rows.has(row) or is_covered(asset.room, @all_sweeps()) or not sweep.rooms.has(asset.room)
  }

  names = Set.of(sweep.rooms).keys()
  for done, name in names {
    invariant every id: Id<Asset> {
      if @assets.has(id) and names[..done].has(@assets.at(id).room) {
        rows.has(@assets.position_of(id)) or is_covered(@assets.at(id).room, @all_sweeps())
      }
    }

    room = @rooms.find(name) else continue
    if @rooms.at(room).is_covered { continue }

    spec earlier = rows
    members = @homes.members_of(room)
    for at, id in members {
      invariant @only_gains(rows, earlier)
      invariant every i in 0..at { rows.has(@assets.position_of(members[i])) }

      rows.add(@assets.position_of(id))
    }
  }

  prove every row, asset in @register() {
    id = @assets.id_at(row)
    @assets.has(id) and @assets.at(id) == asset and @assets.position_of(id) == row
  }
}

// It leaves out a read that changes nothing, since working out a status visits all of an asset's
// readers, and a tag beside a corridor may be read on every walk.
fn Survey.mark_turned_up(self, sweep: Sweep, findings: [Finding], edit rows: BitSet) {
  proved require findings.size == @register().size
  proved require every row, finding in findings { finding.asset == @register()[row] }
  claim @only_gains(rows, old rows)
  claim every row, finding in findings {
    rows.has(row) or not turns_up(finding, @tags_of(row), sweep)
  }

  rooms = Set.of(sweep.rooms)
  for at, tag in sweep.tags {
    invariant every other, finding in findings {
      if (any read_tag in sweep.tags[..at] { @tags_of(other).has(read_tag) })
          and turns_up(finding, @tags_of(other), sweep) {
        rows.has(other)
      }
    }

    row = @tag_index.owner(tag) else continue
    is_news = match findings[row].status {
      :missing => true
      :misplaced => rooms.has(findings[row].asset.room)
      :found | :unchecked => false
    }

    if is_news { rows.add(row) }
  }
}

// Whether `rows` has all of `earlier`, and otherwise only rows of the register.
spec fn Survey.only_gains(self, rows: BitSet, earlier: BitSet) -> Bool {
  every row: Int {
    rows.has(row) == earlier.has(row) or (rows.has(row) and 0 <= row < @register().size)
  }
}

// Gives an asset a new tag, or one of its earlier ones, and returns its row.
pub fn Survey.retag(edit self, tag: Str, new_tag: Str) -> Size fails NoSuchAsset | TagInUse {
  spec register = (old self).register()
  claim (fails NoSuchAsset { .. }) == not is_registered(tag, register)
  claim (fails TagInUse { .. })
    == (is_registered(tag, register) and (old self).is_taken(new_tag, tag))
  claim if fails NoSuchAsset { tag: named } { named == tag }
  claim if fails TagInUse { tag: named } { named == new_tag }
  claim if fails or new_tag == tag { identical(self, old self) }

  claim @all_sweeps() == (old self).all_sweeps()
  claim if succeeds {
    result < register.size
      and register[result].tag == tag
      and @register() == register.with_item_at(result, Asset { ..register[result], tag: new_tag })
  }

  claim if succeeds {
    @tags_of(result) == after_retag((old self).tags_of(result), new_tag)
  }

  claim if succeeds {
    every row: Int { row == result or @tags_of(row) == (old self).tags_of(row) }
  }

  row = @row_of(tag) else fail NoSuchAsset { tag }
  if new_tag == tag { return row }
  if @tag_index.owner(new_tag) is some(owner) and owner != row { fail TagInUse { tag: new_tag } }

  @tag_index.retag(row, new_tag)
  @assets.at(@assets.id_at(row)).tag = new_tag
  row
}

pub fn Survey.status_at(self, row: Size) -> Status {
  proved require row < @register().size
  claim is_right(Finding { asset: @register()[row], status: result }, @tags_of(row), @all_sweeps())

  room = @home_of(@assets.id_at(row))
  if not @rooms.at(room).is_covered { return :unchecked }

  if @row_was_read_in(room, row) { return :found }
  if @row_was_read(row) { :misplaced } else { :missing }
}

// Works out `was_read` for a row from `readers`, without searching the sweeps.
fn Survey.row_was_read(self, row: Size) -> Bool {
  claim result == was_read(@tags_of(row), @all_sweeps())

  for tag in @tag_index.tags_of(row) {
    if @readers_of(tag).first() is some(position) {
      // This step keeps an importer's proof short, which test/importer.sh explains and checks.
      prove reads_any(@all_sweeps()[position], @tags_of(row))
      return true
    }
  }

  false
}

// Does the same for `was_read_in`.
fn Survey.row_was_read_in(self, room: Id<Room>, row: Size) -> Bool {
  proved require @rooms.has(room)
  claim result == was_read_in(@rooms.at(room).name, @tags_of(row), @all_sweeps())

  // This step keeps an importer's proof short, which test/importer.sh explains and checks.
  prove every position, sweep in @sweeps.values {
    @covers.has(@sweeps.id_at(position), room) == sweep.rooms.has(@rooms.at(room).name)
  }

  @tag_index.tags_of(row)
    .any(tag => @readers_of(tag).any(position => @covers.has(@sweeps.id_at(position), room)))
}

// Returns a finding for each asset, in the register's order.
pub fn Survey.findings(self) -> List<Finding> {
  claim @agrees_with(result)

  List.filled_by(@assets.size(), row => Finding {
    asset: @assets.values[row],
    status: @status_at(row),
  })
}

fn Survey.home_of(self, asset: Id<Asset>) -> Id<Room> {
  @homes.owner_of(asset) else panic("every asset is linked to its room as it's added")
}

pub fn Survey.sweeps_that_read(self, tag: Str) -> List<read Sweep> {
  claim every sweep: Sweep { result.has(sweep) == @is_reader(sweep, tag) }

  var readers = List<read Sweep>()
  row = @row_of(tag) else return readers

  positions = @readers_of_row(row)
  for at, position in positions {
    invariant readers.size == at and every i in 0..at { readers[i] == @sweeps.values[positions[i]] }

    readers.push(@sweeps.values[position])
  }

  readers
}

// Returns the positions of the sweeps that read any of a row's tags, once each and in order.
fn Survey.readers_of_row(self, row: Size) -> List<Size> {
  claim every position: Size {
    result.has(position)
      == (position < @all_sweeps().size and reads_any(@all_sweeps()[position], @tags_of(row)))
  }

  tags = @tag_index.tags_of(row)
  var positions = List<Size>()
  for done, tag in tags {
    invariant every position: Size {
      positions.has(position)
        == (position < @all_sweeps().size and reads_any(@all_sweeps()[position], tags[..done]))
    }

    positions.extend(@readers_of(tag))
  }

  positions.sort()
  positions.dedup()
  positions
}

pub fn Survey.unknown_tags(self) -> List<Text> {
  claim every tag: Text {
    result.has(tag) == (was_read([tag], @all_sweeps()) and not @knows(tag))
  }

  claim result.all_distinct(tag => tag)

  var unknown = Set<Text>()
  for done, sweep in @sweeps.values {
    invariant every other: Text {
      unknown.has(other)
        == (@tag_index.owner(other) is none and was_read([other], @sweeps.values[..done]))
    }

    for at, tag in sweep.tags {
      invariant every other: Text {
        was_read_so_far = was_read([other], @sweeps.values[..done]) or sweep.tags[..at].has(other)
        unknown.has(other) == (@tag_index.owner(other) is none and was_read_so_far)
      }

      if @tag_index.owner(tag) is none { _ = unknown.add(tag) }
    }
  }

  unknown.keys()
}
