// The routes for a settlement's records.
import error
import json { Json }
import server/http { Created, Later, Reply, Request, Response }
import server/saved_state { Tx }
import server/verbs { Verbs }
import ./access { Planner, Role, Technician, check_is_planner }
import ./errors
import ./lines { Line, is_outage_list, is_true_line, outages, trace_line }
import ./names { Name, Pair, PairNumber, Port }
import ./network { Cable, Network, Refusal, Subscriber, lacks_just }
import ./room
import ./state { State }
import ./steps { Step }
import ./wiring { Join }

pub fn add_routes(edit router: http.Router<Text>) {
  // A settlement of the largest size is about 10 MB of JSON, or more if it has many small cables.
  router.with(room.plan_options(max_body: 32 << 20), group => {
    group.write_stream("POST /settlements", create)
  })

  router.read("GET /settlements", list)
  router.read("GET /settlements/:settlement", show)
  router.write("POST /settlements/:settlement/cables", add_cable)
  router.write("DELETE /settlements/:settlement/cables/:name", remove_cable)
  router.read("GET /settlements/:settlement/subscribers/:name", show_line)
  router.read("GET /settlements/:settlement/outages", list_outages)
  router.write("POST /settlements/:settlement/subscribers", add_subscriber)
  router.write("DELETE /settlements/:settlement/subscribers/:name", remove_subscriber)
  router.write("PUT /settlements/:settlement/faults/:cable/:pair", report_fault)
  router.write("DELETE /settlements/:settlement/faults/:cable/:pair", clear_fault)
}

data NamedCable is Json { name: Name, from: Name, to: Name, pairs: PairNumber }
data NamedSubscriber is Json { name: Name, port: Port, cabinet: Name }

// All that's on record about a settlement.
data Records is Json {
  name: Name,
  exchange: Name,
  cables: List<NamedCable> = [],
  subscribers: List<NamedSubscriber> = [],
  joins: List<Join> = [],
  faulty_pairs: List<Pair> = [],
}

data Summary is Json { name: Text, cables: Int }

fn create(planner: Planner, edit out: http.Stream, request: Request, body: Later<Records>) {
  room.write_plan(edit out, request, planner.caller, body, (state, tx, records) => {
    check_is_planner(tx)
    network = records.to_network()
    if state.networks.has(records.name) { fail errors.for_item(:name_taken, "name") }
    state.networks.insert(records.name, network)
    Created(Summary { name: records.name, cables: network.cables.size }).respond()
  })
}

fn Records.to_network(self) -> Network {
  var network = Network(@exchange)
  for i, cable in @cables {
    network.add_cable(cable.name, cable.to_cable()) catch why {
      fail errors.for_item(why, "cables[{i}]")
    }
  }

  for i, subscriber in @subscribers {
    network.add_subscriber(subscriber.name, subscriber.to_subscriber()) catch why {
      fail errors.for_item(why, "subscribers[{i}]")
    }
  }

  for i, join in @joins {
    network.connect(join) catch why { fail errors.for_join(why, "joins[{i}]") }
  }

  for i, pair in @faulty_pairs {
    network.mark_faulty(pair) catch why { fail errors.for_item(why, "faulty_pairs[{i}]") }
  }

  network
}

data Names is Json { settlements: List<Text> }

fn list(_: Technician, request: Request) -> Names {
  room.read(request, state => Names { settlements: state.networks.all().keys() })
}

fn show(_: Technician, request: Request, settlement: Name) -> Records {
  room.read(request, state => records_of(settlement, state.network(settlement)))
}

fn records_of(name: Name, network: Network) -> Records {
  cables = network.cables.map((cable_name, cable) => {
    NamedCable { name: cable_name, from: cable.from, to: cable.to, pairs: cable.pairs }
  })

  subscribers = network.subscribers.map((subscriber_name, subscriber) => {
    NamedSubscriber { name: subscriber_name, port: subscriber.port, cabinet: subscriber.cabinet }
  })

  Records {
    name,
    exchange: network.exchange,
    cables,
    subscribers,
    joins: network.wiring.joins(),
    faulty_pairs: network.faults.keys(),
  }
}

fn add_cable(planner: Planner, request: Request, settlement: Name, cable: NamedCable) -> Response {
  room.write(request, planner.caller, (state, tx) => {
    check_is_planner(tx)
    change_network(
      edit state,
      settlement,
      network => network.add_cable(cable.name, cable.to_cable()),
    )
    Created(cable).respond()
  })
}

fn remove_cable(planner: Planner, request: Request, settlement: Name, name: Name) -> Response {
  room.write(request, planner.caller, (state, tx) => {
    claim succeeds == can_remove_cable(old state, settlement, name, tx)
    claim if succeeds { has_removed_cable(old state, state, settlement, name) }
    claim state.networks.differs_only_at((old state).networks, settlement)
    claim identical(state.sheets, (old state).sheets)

    check_is_planner(tx)
    change_network(edit state, settlement, network => network.remove_cable(name))

    // The network's own refusals come first. Failing here discards the removal.
    if state.sheet_under_way(settlement) is some((_, sheet)) and sheet.has_yet_to_join_cable(name) {
      fail error.conflict(
        "The sheet that's under way has yet to join this cable. Amend or cancel it first."
      )
    }

    http.empty(204)
  })
}

fn add_subscriber(
  planner: Planner,
  request: Request,
  settlement: Name,
  new: NamedSubscriber,
) -> Response {
  room.write(request, planner.caller, (state, tx) => {
    check_is_planner(tx)
    change_network(
      edit state,
      settlement,
      network => network.add_subscriber(new.name, new.to_subscriber()),
    )
    Created(new).respond()
  })
}

fn remove_subscriber(planner: Planner, request: Request, settlement: Name, name: Name) -> Response {
  room.write(request, planner.caller, (state, tx) => {
    check_is_planner(tx)
    if state.sheet_under_way(settlement) is some((_, sheet)) and sheet.has_yet_to_join_house(name) {
      fail error.conflict(
        "The sheet that's under way has a step that needs this. Finish or cancel it first."
      )
    }

    change_network(edit state, settlement, network => network.remove_subscriber(name))
    http.empty(204)
  })
}

fn report_fault(
  technician: Technician,
  request: Request,
  settlement: Name,
  cable: Name,
  pair: PairNumber,
) -> Response {
  room.write(request, technician.caller, (state, tx) => {
    claim if succeeds {
      state.networks.row(settlement) is some(saved) and saved.faults.has((cable, pair))
    }

    // The fault is there already, so the outage list is wrong without it.
    room.allow_store_reserve(edit tx)
    change_network(edit state, settlement, network => network.mark_faulty((cable, pair)))
    http.empty(204)
  })
}

fn clear_fault(
  planner: Planner,
  request: Request,
  settlement: Name,
  cable: Name,
  pair: PairNumber,
) -> Response {
  room.write(request, planner.caller, (state, tx) => {
    check_is_planner(tx)
    change_network(edit state, settlement, network => network.mark_repaired((cable, pair)))
    http.empty(204)
  })
}

fn change_network(edit state: State, settlement: Name, change: fn(edit Network) fails Refusal) {
  var network = state.network(settlement)
  change(edit network) catch why { fail errors.for_edit(why) }
  state.networks.put(settlement, network)
}

fn show_line(_: Technician, request: Request, settlement: Name, name: Name) -> Line {
  room.read(request, state => {
    claim if state.networks.row(settlement) is some(saved)
        and saved.subscribers.get(name) is some(subscriber) {
      succeeds and result.subscriber == name and is_true_line(saved, subscriber, result)
    }

    network = state.network(settlement)
    trace_line(network, name, error.found(network.subscribers.get(name)))
  })
}

data Outages is Json { outages: List<Line> }

fn list_outages(_: Technician, request: Request, settlement: Name) -> Outages {
  room.read(request, state => {
    claim if state.networks.row(settlement) is some(network) {
      succeeds and is_outage_list(network, result.outages)
    }

    Outages { outages: error.found(state.networks.read(settlement, outages)) }
  })
}

fn NamedCable.to_cable(self) -> Cable { Cable { from: @from, to: @to, pairs: @pairs } }

fn NamedSubscriber.to_subscriber(self) -> Subscriber {
  Subscriber { port: @port, cabinet: @cabinet }
}

// ## What the routes claim

spec fn can_remove_cable(state: State, settlement: Text, name: Name, tx: Tx) -> Bool {
  network = state.networks.row(settlement) else return false
  tx.role >= Int(Role.planner)
    and network.cables.has(name)
    and not network.uses_cable(name)
    and every id: Text {
      if state.sheets.row((settlement, id)) is some(sheet) and sheet.is_under_way() {
        not plans_to_join(sheet.remaining, name)
      }
    }
}

spec fn plans_to_join(steps: [Step], name: Name) -> Bool {
  any step in steps {
    step.action == :join
      and ((step.a is :pair(one, _) and one == name)
        or (step.b is :pair(other, _) and other == name))
  }
}

spec fn has_removed_cable(before: State, after: State, settlement: Text, name: Name) -> Bool {
  from = before.networks.row(settlement) else return false
  to = after.networks.row(settlement) else return false
  lacks_just(from, name, to)
}
