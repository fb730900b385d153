// Plays generated summers of plans, reports, faults and moves on both the real code and the model.
import ./lines { outages }
import ./model { Home, Model, Splice }
import ./names { Name }
import ./network { Cable, Network, Subscriber }
import ./plans { Event, Layout, Plan, home_for, house_for, on_old_cables, pair_for, with_bits }
import ./sheet { Sheet }
import ./steps { Step, check_steps }
import ./village { by }

type Summer {
  network: Network,
  sheet: Sheet? = none,
  model: Model,
  to_do: List<Step> = [],
  is_canceled: Bool = false,
}

// A plan that passes takes the place of the sheet that's under way.
fn Summer.propose(edit self, plan: Plan) {
  planned = plan.steps(@model)
  var outcome = copy @model
  refused = outcome.perform(planned)
  found = check_steps(@network, planned)
  expect found.conflicts.map(conflict => conflict.step) == refused
  expect found.outages == outcome.lines_out()

  var new = Sheet("Plan", by("tom"), planned)
  if not @model.passes(planned) {
    expect new.approve(@network, by("pia")) fails :check_failed
    return
  }

  new.approve(@network, by("pia"))
  @sheet = new
  @to_do = planned
  @is_canceled = false
}

fn Summer.report(edit self, done: [Step]) {
  var open = copy @sheet else return, outcome = copy @model
  numbers = Set.of(done.map(step => step.number))
  if not outcome.perform(done).is_empty() {
    expect open.commit(edit @network, numbers, by("tom")) fails :out_of_order(_)
    return
  }

  open.commit(edit @network, numbers, by("tom"))
  @sheet = open
  @model = outcome
  @to_do.retain(step => not done.has(step))
}

fn Summer.cancel(edit self) {
  edit open = @sheet else return
  if @is_canceled {
    expect open.cancel(by("pia")) fails :canceled
  } else if @to_do.is_empty() {
    expect open.cancel(by("pia")) fails :finished
  } else {
    open.cancel(by("pia"))
    @is_canceled = true
  }
}

fn Summer.move_in(edit self, home: Home) {
  subscriber = Subscriber { port: home.port, cabinet: home.cabinet }
  if @model.move_in(home) {
    @network.add_subscriber(home.name, subscriber)
  } else {
    expect @network.add_subscriber(home.name, subscriber) fails :name_taken | :port_taken
      | :joined_elsewhere
  }
}

fn Summer.move_out(edit self, name: Name) {
  if not @model.homes.any(home => home.name == name) {
    expect @network.remove_subscriber(name) fails :no_such_subscriber
    return
  }

  if @sheet is some(open) and not @is_canceled {
    expect open.has_yet_to_join_house(name) == not @model.can_spare(name, @to_do)
    if open.has_yet_to_join_house(name) { return }
  }

  @network.remove_subscriber(name)
  @model.homes.retain(home => home.name != name)
}

fn Summer.compare(self) {
  expect outages(@network) == @model.lines_out()
  expect @model.has_just(@network.wiring.joins()
    .map(join => Splice { at: join.at, a: join.a, b: join.b }))

  open = @sheet else return
  expect open.remaining.value == @to_do
  if @is_canceled {
    expect open.status(@network) == :canceled
    return
  }

  // Whatever has been reported, the rest can still be done.
  var outcome = copy @model
  expect outcome.perform(@to_do) == []
  expect open.status(@network)
    == if @to_do.is_empty() {
      :finished
    } else if outcome.lines_out().is_empty() {
      :approved
    } else {
      :suspended
    }
}

test "the code agrees with the model all summer" (
  layout: Layout,
  second: Plan,
  events: List<Event>,
) {
  var summer = Summer { network: Network("ex"), model: layout.to_model() }
  for run in summer.model.cables {
    summer.network.add_cable(run.name, Cable { from: run.from, to: run.to, pairs: run.pairs })
  }

  for home in summer.model.homes {
    summer.network.add_subscriber(home.name, Subscriber { port: home.port, cabinet: home.cabinet })
  }

  opening: List<Event> = [:plan(on_old_cables), :finish, :plan(second)]
  for event in opening + events {
    to_do = copy summer.to_do
    match event {
      :plan(plan) => summer.propose(plan)
      :report(bits) => summer.report(with_bits(to_do, bits))
      :report_next(count) => summer.report(to_do.first_items(count))
      :finish => summer.report(to_do)
      :cancel => summer.cancel()
      :fault(cable, number) => {
        summer.network.mark_faulty(pair_for(cable, number))
        summer.model.faults.push_unique(pair_for(cable, number))
      }
      :repair(n) => {
        pair = summer.model.faults.get(n % 3) else pair_for(n, n)
        summer.network.mark_repaired(pair)
        summer.model.faults.retain(other => other != pair)
      }
      :move_in(who, port, at) => summer.move_in(home_for(who, port, at))
      :move_out(who) => summer.move_out(house_for(who))
    }

    summer.compare()
  }
}
