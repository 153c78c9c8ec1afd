// Whole audits, in which sweeps are added between calls of `fire` and `withdraw`. They're compared
// with a model that keeps plain lists, and works everything out afresh.

import assetsweep {
  ActionFailure, Asset, Change, DuplicateAction, Finding, Reconciliation, RoomToWalk, Status, Sweep,
  Unfinished, reconcile,
}
import sim
import tasks

shared type Journal { entries: List<Text> = [] }

fn Journal.note(edit self, entry: Str) { @entries.push(entry) }
fn Journal.all(self) -> List<Text> { @entries }

shared port Attempts = Journal { note, all }

with Attempts = Journal {}

// With so few names, steps often meet. The register never has the tag `stray` or the room `hall`.
type Tag = scope | lathe | drill | pump | stray
type Room = lab | shop | store | hall
type Home = Room where it != :hall
type Name = ticket | notice | log

// Walks are short, so that an asset often stays missing for a while.
type Rooms = List<Room> where it.size <= 3
type Tags = List<Tag> where it.size <= 2
data Walk { rooms: Rooms, tags: Tags }
type Walks = List<Walk> where it.size <= 3

// One that stalls waits until the call's deadline, and then fails.
type Behavior = works | breaks | stalls
data Plan { name: Name, behaviors: [Behavior; 4] }
type Plans = List<Plan> where it.size <= 4

// Unless a call may repeat a name, only the first plan with each is added.
data Call { plans: Plans, is_late: Bool, may_repeat: Bool }

type Kind = fire | withdraw
type Step = add(Walks) | call(Kind, Call)
type Outcome = succeeded | unfinished(Unfinished) | refused(Text)

data Problem {}

fn sweeps_of(walks: [Walk], first: Int) -> List<Sweep> {
  List.filled_by(walks.size, i => Sweep {
    name: "walk {first + i}",
    rooms: walks[i].rooms.map(room => "{room.name}"),
    tags: walks[i].tags.map(tag => "{tag.name}"),
  })
}

fn Call.added(self) -> List<Plan> {
  var plans = List<Plan>()
  for plan in @plans {
    if @may_repeat or plans.all(other => other.name != plan.name) { plans.push(plan) }
  }

  plans
}

fn Plan.behavior(self, asset: Asset) -> Behavior {
  @behaviors[Int(Tag.from_name(asset.tag) else panic("the register's tags are Tags"))]
}

fn attempt(kind: Kind, plan: Plan, asset: Asset, status: Status) {
  Attempts.note("{kind.name} {plan.name.name} {asset.tag} {status.name}")
  match plan.behavior(asset) {
    :works => {}
    :breaks => fail Problem {}
    :stalls => if tasks.sleep(1h) is not :woke { fail Problem {} }
  }
}

fn make_call(edit reconciliation: Reconciliation, kind: Kind, call: Call) -> Outcome {
  tasks.limit_waits(if call.is_late { 0s } else { 1m }, () => match kind {
    :fire => reconciliation.fire(actions => {
      for plan in call.added() {
        actions.add(plan.name.name, asset => attempt(:fire, plan, asset, :missing))
      }
    })
    :withdraw => reconciliation.withdraw(withdrawals => {
      for plan in call.added() {
        withdrawals.add(plan.name.name, (asset, status) => attempt(:withdraw, plan, asset, status))
      }
    })
  }) catch problem {
    return match problem {
      Unfinished(unfinished) => :unfinished(unfinished)
      DuplicateAction(duplicate) => :refused(duplicate.name)
    }
  }

  :succeeded
}

type Model {
  register: List<Asset>,
  sweeps: List<Sweep>,
  tried: List<(Kind, Name, Text)> = [],
  journal: List<Text> = [],
}

fn Model.status(self, asset: Asset) -> Status {
  of_its_room = @sweeps.filter(each => each.rooms.has(asset.room))
  if of_its_room.is_empty() { return :unchecked }
  if of_its_room.any(each => each.tags.has(asset.tag)) { return :found }
  if @sweeps.any(each => each.tags.has(asset.tag)) { :misplaced } else { :missing }
}

fn Model.findings(self) -> List<Finding> {
  @register.map(asset => Finding { asset, status: @status(asset) })
}

fn Model.add(edit self, sweeps: [Sweep]) -> List<Change> {
  earlier = @findings()
  @sweeps.extend(sweeps)
  earlier
    .map(each => Change {
      asset: each.asset,
      old_status: each.status,
      new_status: @status(each.asset),
    })
    .filter(change => change.old_status != change.new_status)
}

fn Model.rooms_to_walk(self) -> List<RoomToWalk> {
  var rooms = List<RoomToWalk>()
  for count in reverse 1..@register.size + 1 {
    for row in @register {
      assets = @register.filter(
        asset => asset.room == row.room and @status(asset) is :missing | :unchecked
      )
      if assets.size == count { _ = rooms.push_unique(RoomToWalk { room: row.room, assets }) }
    }
  }

  rooms
}

fn Model.is_due(self, kind: Kind, name: Name, asset: Asset) -> Bool {
  was_fired = @tried.has((:fire, name, asset.tag))
  match kind {
    :fire => @status(asset) == :missing and not was_fired
    :withdraw =>
      @status(asset) != :missing and was_fired and not @tried.has((:withdraw, name, asset.tag))
  }
}

fn Model.call(edit self, kind: Kind, call: Call) -> Outcome {
  plans = call.added()
  for i, plan in plans {
    if plans[..i].any(earlier => earlier.name == plan.name) { return :refused(plan.name.name) }
  }

  var failures = List<ActionFailure>(), is_canceled = call.is_late
  for asset in copy @register {
    for plan in plans {
      if is_canceled or not @is_due(kind, plan.name, asset) { continue }
      @tried.push((kind, plan.name, asset.tag))
      @journal.push("{kind.name} {plan.name.name} {asset.tag} {@status(asset).name}")
      if plan.behavior(asset) != :works {
        failures.push(ActionFailure { tag: asset.tag, action: plan.name.name, reason: "Problem" })
      }

      is_canceled = plan.behavior(asset) == :stalls
    }
  }

  waiting = @register.count(asset => plans.any(plan => @is_due(kind, plan.name, asset)))
  if failures.is_empty() and waiting == 0 { return :succeeded }
  :unfinished(Unfinished { failures, waiting })
}

fn expect_same_answers(reconciliation: Reconciliation, model: Model) {
  expect reconciliation.findings == model.findings()
  expect reconciliation.rooms_to_walk() == model.rooms_to_walk()

  at_once = reconcile(model.register, model.sweeps)
  expect reconciliation.findings == at_once.findings
  expect reconciliation.unknown_tags() == at_once.unknown_tags()
  for tag in Tag.all {
    expect reconciliation.sweeps_that_read(tag.name).map(sweep => copy sweep)
      == at_once.sweeps_that_read(tag.name).map(sweep => copy sweep)
  }
}

fn play(homes: [Home; 4], first: [Walk], steps: [Step]) {
  register = List.filled_by(4, i => Asset { tag: Tag.all[i].name, room: homes[i].name })
  var model = Model { register, sweeps: sweeps_of(first, 0) }
  var reconciliation = reconcile(register, model.sweeps)
  for step in steps {
    match step {
      :add(walks) => {
        sweeps = sweeps_of(walks, model.sweeps.size)
        expect reconciliation.add_sweeps(sweeps) == model.add(sweeps)
      }
      :call(kind, call) =>
        expect make_call(edit reconciliation, kind, call) == model.call(kind, call)
    }

    expect Attempts.all() == model.journal
    expect_same_answers(reconciliation, model)
  }
}

test "any series of calls agrees with the model" (
  homes: [Home; 4],
  first: Walks,
  steps: List<Step>,
) {
  play(homes, first, steps)
}

// Steps in any order seldom leave a withdrawal due, so these come in the order that does.
data Round { firing: Plans, walks: Walks, withdrawals: [Call; 2] }

test "rounds of firing, walking and withdrawing agree with the model" (
  homes: [Home; 4],
  rounds: List<Round>,
) {
  var steps = List<Step>()
  for round in rounds {
    steps.push(:call(:fire, Call { plans: round.firing, is_late: false, may_repeat: false }))
    steps.push(:add(round.walks))
    for call in round.withdrawals { steps.push(:call(:withdraw, call)) }
  }

  play(homes, [Walk { rooms: [:lab, :shop], tags: [] }], steps)
}

// Every asset has had a ticket, and has then been found.
fn all_turned_up(tags: List<Text>) -> Reconciliation {
  register = tags.map(tag => Asset { tag, room: "lab" })
  var reconciliation = reconcile(register, [Sweep { name: "first", rooms: ["lab"], tags: [] }])
  reconciliation.fire(actions => actions.add("ticket", _ => {}))
  _ = reconciliation.add_sweeps([Sweep { name: "second", rooms: ["lab"], tags }])
  reconciliation
}

// Returns how many assets are left waiting.
fn close_tickets(edit reconciliation: Reconciliation) -> Int {
  reconciliation.withdraw(withdrawals => {
    withdrawals.add("ticket", (asset, _) => Attempts.note(asset.tag))
  }) catch Unfinished(unfinished) {
    return unfinished.waiting
  }

  0
}

test "a cancel from another task is noticed even if no withdrawal waits" {
  tags = List.filled_by(500, i => "tag {i}")
  var reconciliation = all_turned_up(tags)
  waiting = tasks.cancel_when(() => close_tickets(edit reconciliation), () => _ = tasks.sleep(0s))
  expect waiting > 0 and waiting == tags.size - Attempts.all().size

  expect close_tickets(edit reconciliation) == 0
  expect Attempts.all() == tags
}

test "a withdrawal's panic isn't caught" {
  sim.allow_panics(1)
  expect tasks.isolated(() => {
    var reconciliation = all_turned_up(["scope"])
    reconciliation.withdraw(withdrawals => withdrawals.add("ticket", (_, _) => panic("a bug")))
  }) fails tasks.StopReport { .. }
}
