// Whole audits, in which sweeps are added and tags are changed between calls of `fire` and
// `withdraw`. They're compared with a model that keeps plain lists, and works everything out
// afresh.

import assetsweep {
  ActionFailure, Asset, Change, Finding, NoSuchAsset, Reconciliation, RoomToWalk, Status, Sweep,
  TagInUse, Unfinished, reconcile,
}
import tasks
import ./helpers/journal { Attempts, Behavior, Journal, Outcome, attempt, outcome_of }

with Attempts = Journal {}

// With so few names, steps often meet. The register starts with the first four tags, and never has
// the room `hall`.
type Tag = scope | lathe | drill | pump | stray | spare
type Room = lab | shop | store | hall
type Home = Room where it != :hall
type Name = ticket | notice | log

// Walks are short, so that an asset often stays missing for a while.
type Rooms = List<Room> where it.size <= 3
type Tags = List<Tag> where it.size <= 2
data Walk { rooms: Rooms, tags: Tags }
type Walks = List<Walk> where it.size <= 3

data Plan { name: Name, behaviors: [Behavior; 6] }
type Plans = List<Plan> where it.size <= 4

// Unless a call may repeat a name, only the first plan with each is added.
data Call { plans: Plans, is_late: Bool, may_repeat: Bool }

type Kind = fire | withdraw
type Step = add(Walks) | call(Kind, Call) | retag(Tag, Tag)
type Retagged = done(Change?) | no_such_asset(Text) | tag_in_use(Text)

fn sweeps_of(walks: [Walk], first: Int) -> List<Sweep> {
  List.filled_by(walks.size, i => Sweep {
    name: "walk {first + i}",
    rooms: walks[i].rooms.map(room => "{room.name}"),
    tags: walks[i].tags.map(tag => "{tag.name}"),
  })
}

fn Call.added(self) -> List<Plan> {
  var plans = List<Plan>()
  for plan in @plans {
    if @may_repeat or plans.all(other => other.name != plan.name) { plans.push(plan) }
  }

  plans
}

fn Plan.behavior(self, asset: Asset) -> Behavior {
  @behaviors[Int(Tag.from_name(asset.tag) else panic("the register's tags are Tags"))]
}

fn Plan.run(self, kind: Kind, asset: Asset, status: Status) {
  attempt("{kind.name} {@name.name} {asset.tag} {status.name}", @behavior(asset))
}

fn make_call(edit reconciliation: Reconciliation, kind: Kind, call: Call) {
  tasks.limit_waits(if call.is_late { 0s } else { 1m }, () => match kind {
    :fire => reconciliation.fire(actions => {
      for plan in call.added() {
        actions.add(plan.name.name, asset => plan.run(:fire, asset, :missing))
      }
    })
    :withdraw => reconciliation.withdraw(withdrawals => {
      for plan in call.added() {
        withdrawals.add(plan.name.name, (asset, status) => plan.run(:withdraw, asset, status))
      }
    })
  })
}

fn retag(edit reconciliation: Reconciliation, tag: Str, new_tag: Str) -> Retagged {
  :done(reconciliation.retag(tag, new_tag) catch refusal {
    return match refusal {
      NoSuchAsset(absent) => :no_such_asset(absent.tag)
      TagInUse(taken) => :tag_in_use(taken.tag)
    }
  })
}

// A retag that hasn't been undone, and the tag that it replaced.
data OldTag { row: Size, tag: Text }

type Model {
  register: List<Asset>,
  sweeps: List<Sweep>,
  old_tags: List<OldTag> = [],

  // Assets are known by their rows here, since their tags change.
  tried: List<(Kind, Name, Size)> = [],
  journal: List<Text> = [],
}

fn Model.row(self, asset: Asset) -> Size {
  @register.find(asset) else panic("the asset is from the register")
}

// The asset that has this as its present tag or an earlier one.
fn Model.owner(self, tag: Str) -> Asset? {
  if @old_tags.first_where(each => each.tag == tag) is some(earlier) {
    return @register[earlier.row]
  }

  @register.first_where(asset => asset.tag == tag)
}

fn Model.witnesses(self, asset: Asset) -> List<Sweep> {
  @sweeps.filter(sweep => sweep.tags.any(tag => @owner(tag) == asset))
}

fn Model.status(self, asset: Asset) -> Status {
  if not @sweeps.any(each => each.rooms.has(asset.room)) { return :unchecked }
  witnesses = @witnesses(asset)
  if witnesses.any(each => each.rooms.has(asset.room)) { return :found }
  if witnesses.is_empty() { :missing } else { :misplaced }
}

fn Model.findings(self) -> List<Finding> {
  @register.map(asset => Finding { asset, status: @status(asset) })
}

fn Model.add(edit self, sweeps: [Sweep]) -> List<Change> {
  earlier = @findings()
  @sweeps.extend(sweeps)
  earlier
    .map(each => Change {
      asset: each.asset,
      old_status: each.status,
      new_status: @status(each.asset),
    })
    .filter(change => change.old_status != change.new_status)
}

fn Model.retag(edit self, tag: Str, new_tag: Str) -> Retagged {
  row = @register.find_where(asset => asset.tag == tag) else return :no_such_asset(tag)
  if new_tag == tag { return :done(none) }
  if @owner(new_tag) is some(other) and other.tag != tag { return :tag_in_use(new_tag) }

  old_status = @status(@register[row])
  @old_tags.push(OldTag { row, tag })
  if @old_tags.find(OldTag { row, tag: new_tag }) is some(first_undone) {
    @old_tags =
      @old_tags[..first_undone] + @old_tags[first_undone..].filter(each => each.row != row)
  }

  @register[row].tag = new_tag
  new_status = @status(@register[row])
  if new_status == old_status { return :done(none) }
  :done(Change { asset: @register[row], old_status, new_status })
}

fn Model.rooms_to_walk(self) -> List<RoomToWalk> {
  var rooms = List<RoomToWalk>()
  for count in reverse 1..@register.size + 1 {
    for row in @register {
      assets = @register.filter(
        asset => asset.room == row.room and @status(asset) is :missing | :unchecked
      )
      if assets.size == count { _ = rooms.push_unique(RoomToWalk { room: row.room, assets }) }
    }
  }

  rooms
}

fn Model.is_due(self, kind: Kind, name: Name, asset: Asset) -> Bool {
  was_fired = @tried.has((:fire, name, @row(asset)))
  match kind {
    :fire => @status(asset) == :missing and not was_fired
    :withdraw =>
      @status(asset) != :missing and was_fired and not @tried.has((:withdraw, name, @row(asset)))
  }
}

fn Model.call(edit self, kind: Kind, call: Call) -> Outcome {
  plans = call.added()
  for i, plan in plans {
    if plans[..i].any(earlier => earlier.name == plan.name) { return :refused(plan.name.name) }
  }

  var failures = List<ActionFailure>(), is_canceled = call.is_late
  for asset in copy @register {
    for plan in plans {
      if is_canceled or not @is_due(kind, plan.name, asset) { continue }
      @tried.push((kind, plan.name, @row(asset)))
      @journal.push("{kind.name} {plan.name.name} {asset.tag} {@status(asset).name}")
      if plan.behavior(asset) != :works {
        reason = plan.behavior(asset).name
        failures.push(ActionFailure { tag: asset.tag, action: plan.name.name, reason })
      }

      is_canceled = plan.behavior(asset) == :stalls
    }
  }

  waiting = @register.count(asset => plans.any(plan => @is_due(kind, plan.name, asset)))
  if failures.is_empty() and waiting == 0 { return :succeeded }
  :unfinished(Unfinished { failures, waiting })
}

fn expect_same_answers(reconciliation: Reconciliation, model: Model) {
  expect reconciliation.findings == model.findings()
  expect reconciliation.rooms_to_walk() == model.rooms_to_walk()

  // Reconciling afresh knows no earlier tags, so it's given the present ones in their place.
  at_once = reconcile(model.register, model.sweeps.map(sweep => Sweep {
    ..sweep,
    tags: sweep.tags.map(tag => model.owner(tag)?.tag else tag),
  }))

  expect reconciliation.findings == at_once.findings
  expect reconciliation.unknown_tags() == at_once.unknown_tags()
  for tag in Tag.all {
    readers = reconciliation.sweeps_that_read(tag.name).map(sweep => copy sweep)
    expect readers == model.register
      .filter(asset => asset.tag == tag.name)
      .flat_map(asset => model.witnesses(asset))
    expect readers.map(sweep => sweep.name)
      == at_once.sweeps_that_read(tag.name).map(sweep => sweep.name)
  }
}

fn play(homes: [Home; 4], first: [Walk], steps: [Step]) {
  register = List.filled_by(4, i => Asset { tag: Tag.all[i].name, room: homes[i].name })
  var model = Model { register, sweeps: sweeps_of(first, 0) }
  var reconciliation = reconcile(register, model.sweeps)
  for step in steps {
    match step {
      :add(walks) => {
        sweeps = sweeps_of(walks, model.sweeps.size)
        expect reconciliation.add_sweeps(sweeps) == model.add(sweeps)
      }
      :call(kind, call) => expect outcome_of(() => make_call(edit reconciliation, kind, call))
        == model.call(kind, call)
      :retag(tag, new_tag) => expect retag(edit reconciliation, tag.name, new_tag.name)
        == model.retag(tag.name, new_tag.name)
    }

    expect Attempts.all() == model.journal
    expect_same_answers(reconciliation, model)
  }
}

test "any series of calls agrees with the model" (
  homes: [Home; 4],
  first: Walks,
  steps: List<Step>,
) {
  play(homes, first, steps)
}

// Steps in any order seldom leave a withdrawal due, so these come in the order that does.
data Round { firing: Plans, walks: Walks, withdrawals: [Call; 2] }

test "rounds of firing, walking and withdrawing agree with the model" (
  homes: [Home; 4],
  rounds: List<Round>,
) {
  var steps = List<Step>()
  for round in rounds {
    steps.push(:call(:fire, Call { plans: round.firing, is_late: false, may_repeat: false }))
    steps.push(:add(round.walks))
    for call in round.withdrawals { steps.push(:call(:withdraw, call)) }
  }

  play(homes, [Walk { rooms: [:lab, :shop], tags: [] }], steps)
}

// A retag can come between any two parts of a round.
data Relabeling { round: Round, retags: [(Tag, Tag); 3] }

test "rounds with retags agree with the model" (homes: [Home; 4], relabelings: List<Relabeling>) {
  var steps = List<Step>()
  for each in relabelings {
    Relabeling { round, retags } = each
    steps.push(:retag(retags[0].0, retags[0].1))
    steps.push(:call(:fire, Call { plans: round.firing, is_late: false, may_repeat: false }))
    steps.push(:retag(retags[1].0, retags[1].1))
    steps.push(:add(round.walks))
    steps.push(:retag(retags[2].0, retags[2].1))
    for call in round.withdrawals { steps.push(:call(:withdraw, call)) }
  }

  play(homes, [Walk { rooms: [:lab, :shop], tags: [] }], steps)
}
