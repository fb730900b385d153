// The routes for a settlement's records.
import error
import json { Json }
import server/http { Created, Reply, Request, Response }
import server/verbs { Verbs }
import ./access { Planner, Technician }
import ./names { Name, PairNumber }
import ./network { Cable, Network, Refusal, max_pairs }
import ./state { database }

pub fn add_routes(edit router: http.Router<Text>) {
  router.write("POST /settlements", create)
  router.read("GET /settlements", list)
  router.read("GET /settlements/:settlement", show)
  router.write("POST /settlements/:settlement/cables", add_cable)
}

data NamedCable is Json { name: Name, from: Name, to: Name, pairs: PairNumber }

// All that's on record about a settlement.
data Records is Json { name: Name, exchange: Name, cables: List<NamedCable> = [] }

data Summary is Json { name: Text, cables: Int }

fn create(planner: Planner, request: Request, records: Records) -> Response {
  network = request.compute(() => records.to_network())
  database.write(request, planner.caller, (state, _) => {
    if state.networks.has(records.name) { fail refused(:name_taken, "name") }
    state.networks.insert(records.name, network)
    Created(Summary { name: records.name, cables: network.cables.size }).respond()
  })
}

fn Records.to_network(self) -> Network {
  var network = Network(@exchange)
  for i, cable in @cables {
    network.add_cable(cable.name, cable.to_cable()) catch why { fail refused(why, "cables[{i}]") }
  }

  network
}

data Names is Json { settlements: List<Text> }

fn list(_: Technician, request: Request) -> Names {
  database.read(request, state => Names { settlements: state.networks.all().keys() })
}

fn show(_: Technician, request: Request, settlement: Name) -> Records {
  database.read(request, state => records_of(settlement, state.network(settlement)))
}

fn records_of(name: Name, network: Network) -> Records {
  cables = network.cables.map((cable_name, cable) => {
    NamedCable { name: cable_name, from: cable.from, to: cable.to, pairs: cable.pairs }
  })

  Records { name, exchange: network.exchange, cables }
}

fn add_cable(planner: Planner, request: Request, settlement: Name, cable: NamedCable) -> Response {
  database.write(request, planner.caller, (state, _) => {
    var network = state.network(settlement)
    network.add_cable(cable.name, cable.to_cable()) catch why { fail refused(why, "") }
    state.networks.put(settlement, network)
    Created(cable).respond()
  })
}

fn NamedCable.to_cable(self) -> Cable { Cable { from: @from, to: @to, pairs: @pairs } }

// The error for a refusal, where `field` is the part of the request that's at fault.
fn refused(refusal: Refusal, field: Str) -> error.Error {
  reason: error.Sentence = match refusal {
    :name_taken => "that name is in use"
    :same_cabinet => "a cable has to run between two different cabinets"
    :too_many_pairs => "a settlement's cables can hold {max_pairs} pairs in all"
  }

  error.with_field(error.conflict(reason, code: "{refusal}"), field)
}
