// Checks that a small call costs what it touches, and not what the audit has grown to. Each kind of
// call is timed in a small audit and in a large one.

import assetsweep { Asset, Reconciliation, Status, Sweep }
import ./checks { TooSlow }

const batch_count = 5
const batch_size = 40
const subject_count = batch_count * batch_size
const bystander_count = 100_000
const past_sweep_count = 5_000

// The large audits are hundreds of times the small ones, so this leaves room for slower memory.
const max_slowdown = 10

fn compare(about: Text, small: Duration, large: Duration) {
  limit = small * max_slowdown + 200us
  if large > limit { fail TooSlow { about, time: large, limit } }
}

// Returns the time of the fastest batch, which is the one that other work disturbed least.
fn time_calls<E>(call: fn(Int) fails E) -> Duration fails E {
  var fastest = 1h
  for batch in 0..batch_count {
    started = Clock.monotonic()
    for i in 0..batch_size { call(batch * batch_size + i) }
    fastest = min(fastest, Clock.monotonic() - started)
  }

  fastest
}

fn labels(kind: Str, count: Size) -> List<Text> { List.filled_by(count, n => "{kind} {n}") }

fn sweep_of(room: Text, tags: List<Text>) -> Sweep { Sweep { name: room, rooms: [room], tags } }

// The calls are about the assets of the lab, which all start with this status. The bystanders are
// in other rooms.
fn audit(status: Status, subjects: Size, bystanders: Size) -> Reconciliation {
  tags = labels("first", subjects)
  var register = tags.map(tag => Asset { tag, room: "lab" })
  var sweeps: List<Sweep> = match status {
    :found => [sweep_of("lab", tags)]
    :misplaced => [sweep_of("lab", []), sweep_of("corridor", tags)]
    :missing => [sweep_of("lab", [])]
    :unchecked => [sweep_of("corridor", tags)]
  }

  for n in 0..bystanders {
    register.push(Asset { tag: "other {n}", room: "room {n}" })
    sweeps.push(sweep_of("room {n}", ["other {n}", "stray {n}"]))
  }

  assetsweep.reconcile(register, sweeps)
}

// Every subject goes through these tags, of which one is unread and the last is its first again.
const route: List<Text> = ["first", "unread", "read elsewhere", "read here", "first"]

// Returns the time of each step of the route.
fn time_retags(status: Status, bystanders: Size) -> List<Duration> {
  var reconciliation = audit(status, subject_count, bystanders)
  _ = reconciliation.add_sweeps([
    sweep_of("corridor", labels("read elsewhere", subject_count)),
    sweep_of(
      if status == :unchecked { "corridor" } else { "lab" },
      labels("read here", subject_count),
    ),
  ])

  var times = List<Duration>()
  for step in 1..route.size {
    times.push(
      time_calls(n => _ = reconciliation.retag("{route[step - 1]} {n}", "{route[step]} {n}"))
    )
  }

  times
}

fn check_retags(status: Status) {
  small = time_retags(status, 0)
  for step, large in time_retags(status, bystander_count) {
    compare("retagging {status.name} assets as {route[step + 1]}", small[step], large)
  }
}

// A sweep of `room` reads ten assets, which have gone this far along the route.
data Walk { status: Status, retag_count: Size, was_read_in_the_lab: Bool, room: Text }

// Returns its time, once this many sweeps of the corridor have read the same tags.
fn Walk.time(self, past_sweeps: Size) -> Duration {
  var reconciliation = audit(@status, 10, 0)
  for step in 1..=@retag_count {
    for n in 0..10 {
      _ = reconciliation.retag("{route[step - 1]} {n}", "{route[step]} {n}")
    }
  }

  tags = labels("first", 10) + labels(route[@retag_count], 10)
  _ = reconciliation.add_sweeps(List.filled(past_sweeps, sweep_of("corridor", tags)))
  if @was_read_in_the_lab { _ = reconciliation.add_sweeps([sweep_of("lab", tags)]) }

  sweeps = [sweep_of(@room, tags)]
  time_calls(_ => _ = reconciliation.add_sweeps(sweeps))
}

fn check_sweeps(status: Status) {
  for retag_count in 0..route.size {
    for was_read_in_the_lab in [false, true] {
      for room in ["lab", "corridor"] {
        walk = Walk { status, retag_count, was_read_in_the_lab, room }
        compare("{walk}", walk.time(0), walk.time(past_sweep_count))
      }
    }
  }
}

fn main() {
  for status in Status.all {
    check_retags(status)
    check_sweeps(status)
  }
}
