// Plays generated summers of plans, reports and faults on both the real code and the model.
import ./lines { outages }
import ./model { Model, Splice, cables, houses }
import ./names { Name, Pair }
import ./network { Cable, Network, Subscriber }
import ./sheet { Sheet, Stamp }
import ./steps { Action, Step, check_steps }
import ./village { Row, numbered }
import ./wiring { Wire }

type Small = Int where 0 <= it <= 11

// A plan puts every line on one feeder, with the pairs of that and of the branch shifted along.
data Plan { uses_new: Bool, feeder_shift: Small, branch_shift: Small, slip: Slip? }
type Slip = forget(Small) | repeat(Small) | swap_houses | stray(Action, Small, Small, Small)

// A report is of the steps whose bits are set.
type Event = plan(Plan) | report(u32) | report_next(Small) | finish | fault(Small) | repair(Small)

fn pair_for(n: Small) -> Pair { (cables[n / 4].0, n % 4 + 1) }

fn wire_for(n: Small) -> Wire {
  match n {
    0..=1 => :port(n * 3 + 1)
    2 => :house("ane")
    3 => :pair("old", 5)
    else => :pair(cables[n % 3].0, n % 4 + 1)
  }
}

fn steps_for(plan: Plan, model: Model) -> List<Step> {
  var wanted = List<Splice>()
  for i in 0..3 {
    feeder = Wire.pair(if plan.uses_new { "new" } else { "old" }, (i + plan.feeder_shift) % 4 + 1)
    branch = Wire.pair("branch", (i + plan.branch_shift) % 4 + 1)
    house = houses[if plan.slip is some(:swap_houses) { 2 - i } else { i }]
    wanted.push(Splice { at: "ex", a: :port(i + 1), b: feeder })
    wanted.push(Splice { at: "hill", a: branch, b: feeder })
    wanted.push(Splice { at: "quay", a: branch, b: :house(house) })
  }

  var rows = List<Row>()
  for splice in model.splices {
    if not wanted.any(each => each.is_same(splice)) {
      rows.push((:disconnect, splice.at, splice.b, splice.a))
    }
  }

  for splice in wanted {
    if not model.splices.any(each => each.is_same(splice)) {
      rows.push((:join, splice.at, splice.a, splice.b))
    }
  }

  cabinets: List<Name> = ["ex", "hill", "quay"]
  match plan.slip {
    some(:forget(i)) if i < rows.size => _ = rows.remove(i)
    some(:repeat(i)) if i < rows.size => rows.push(rows[i])
    some(:stray(action, at, a, b)) =>
      rows.push((action, cabinets[at % 3], wire_for(a), wire_for(b)))
    else => {}
  }

  numbered(rows)
}

fn by(name: Str) -> Stamp { Stamp { member_id: name, name, at: Moment.epoch() } }

type Summer {
  network: Network,
  sheet: Sheet? = none,
  model: Model = Model {},
  to_do: List<Step> = [],
}

// A plan that passes takes the place of the sheet that's under way.
fn Summer.propose(edit self, plan: Plan) {
  planned = steps_for(plan, @model)
  var outcome = copy @model
  refused = outcome.perform(planned)
  found = check_steps(@network, planned)
  expect found.conflicts.map(conflict => conflict.step) == refused
  expect found.outages.map(line => line.subscriber) == outcome.who_is_out()

  var new = Sheet("Plan", by("tom"), planned)
  if not refused.is_empty() or not outcome.who_is_out().is_empty() {
    expect new.approve(@network, by("pia")) fails :check_failed
    return
  }

  new.approve(@network, by("pia"))
  @sheet = new
  @to_do = planned
}

fn Summer.report(edit self, done: [Step]) {
  var open = copy @sheet else return, outcome = copy @model
  numbers = Set.of(done.map(step => step.number))
  if not outcome.perform(done).is_empty() {
    expect open.commit(edit @network, numbers, by("tom")) fails :out_of_order(_)
    return
  }

  open.commit(edit @network, numbers, by("tom"))
  @sheet = open
  @model = outcome
  @to_do.retain(step => not done.has(step))
}

fn Summer.compare(self) {
  expect outages(@network).map(line => line.subscriber) == @model.who_is_out()
  joins = @network.wiring.joins().map(join => Splice { at: join.at, a: join.a, b: join.b })
  expect joins.size == @model.splices.size
  expect @model.splices.all(splice => joins.any(each => each.is_same(splice)))

  // Whatever has been reported, the rest can still be done.
  open = @sheet else return
  var outcome = copy @model
  expect open.remaining == @to_do and outcome.perform(@to_do) == []
  expect open.status(@network)
    == if @to_do.is_empty() {
      :finished
    } else if outcome.who_is_out().is_empty() {
      :approved
    } else {
      :suspended
    }
}

test "the code agrees with the model all summer" (second: Plan, events: List<Event>) {
  var summer = Summer { network: Network("ex") }
  for (name, from, to) in cables { summer.network.add_cable(name, Cable { from, to, pairs: 4 }) }
  for i, name in houses {
    summer.network.add_subscriber(name, Subscriber { port: i + 1, cabinet: "quay" })
  }

  first = Plan { uses_new: false, feeder_shift: 0, branch_shift: 0, slip: none }
  opening: List<Event> = [:plan(first), :finish, :plan(second)]
  for event in opening + events {
    to_do = copy summer.to_do
    match event {
      :plan(plan) => summer.propose(plan)
      :report(bits) => summer.report(to_do.filter(step => ((bits >> step.number) & 1) == 1))
      :report_next(count) => summer.report(to_do.first_items(count))
      :finish => summer.report(to_do)
      :fault(n) => {
        summer.network.mark_faulty(pair_for(n))
        summer.model.faults.push(pair_for(n))
      }
      :repair(n) => {
        summer.network.mark_repaired(pair_for(n))
        summer.model.faults.retain(pair => pair != pair_for(n))
      }
    }

    summer.compare()
  }
}
