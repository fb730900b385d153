// One settlement's copper network, as it's recorded to be now.
import server/store
import ./names { Name, Pair, PairNumber, Port }
import ./wiring { End, Join, Wire, Wiring }

// No two lines share a pair, so this also limits how long it takes to trace them all.
pub const max_pairs = 50_000
pub const max_subscribers = 10_000

// A cable runs between two cabinets. The exchange's main frame counts as a cabinet.
pub data Cable { from: Name, to: Name, pairs: PairNumber }

// `cabinet` is where the drop wire to their house begins.
pub data Subscriber { port: Port, cabinet: Name }

// Why a network's cables, subscribers or faults can't be changed in some way.
pub type Refusal =
  | name_taken
  | port_taken
  | joined_elsewhere
  | same_cabinet
  | too_many_pairs
  | too_many_subscribers
  | no_such_cable
  | no_such_subscriber
  | no_such_pair
  | cable_in_use(PairNumber, Name)  // its lowest joined pair, and where that's joined

// Why two ends can't be joined, whether in a new settlement's records or by a step.
pub type BadJoin = no_such_end | same_end | end_in_use

pub type Network {
  pub readonly exchange: Name,
  pub readonly cables: Map<Name, Cable> = Map(),
  pub readonly pair_count: Int = 0,
  pub readonly subscribers: Map<Name, Subscriber> = Map(),
  pub readonly owners: Map<Port, Name> = Map(),
  pub readonly wiring: Wiring = Wiring(),
  pub readonly faults: Set<Pair> = Set(),
}
  // A pair that's joined or faulty is in a cable on record, and is only joined where that ends.
  claim every end, _ in @wiring.mates {
    if end.wire is :pair(name, number) {
      @cables.get(name) is some(cable)
        and number <= cable.pairs
        and (end.at == cable.from or end.at == cable.to)
    }
  }

  claim every pair in @faults { @cables.get(pair.0) is some(cable) and pair.1 <= cable.pairs }

  // `owners` has each subscriber under their port, and nobody else.
  claim every name, subscriber in @subscribers { @owners.get(subscriber.port) == name }
  claim every port, name in @owners { @subscribers.get(name)?.port == port }
  claim @pair_count == @cables.values().sum(cable => cable.pairs)

  // As a plain claim, this would be tested at startup, and refuse a network that was saved without
  // it.
  claim every method {
    if has_single_ends(old self) { has_single_ends(self) }
  }

pub Network is store.Row, Equal

// Whether each port and each house is joined only at its one end. A house that has no subscriber
// may have that in any one cabinet.
pub spec fn has_single_ends(network: Network) -> Bool {
  every end, _ in network.wiring.mates {
    match end.wire {
      :pair(_, _) => true
      :port(_) => end.at == network.exchange
      :house(name) => (network.subscribers.get(name)?.cabinet else end.at) == end.at
        and every other, _ in network.wiring.mates { other.wire != end.wire or other.at == end.at }
    }
  }
}

pub proof fn no_port_or_house_is_joined_to_two(network: Network, one: End, other: End) {
  require has_single_ends(network), one.wire == other.wire, one.wire is not :pair(_, _)
  require network.wiring.mates.has(one) and network.wiring.mates.has(other)
  claim network.wiring.mates[one] == network.wiring.mates[other]
}

pub proof fn no_port_is_shared(network: Network, one: Name, other: Name) {
  require network.subscribers.has(one) and network.subscribers.has(other) and one != other
  claim network.subscribers[one].port != network.subscribers[other].port
}

pub fn Network.new(exchange: Name) -> Network {
  claim has_single_ends(result)

  Network { exchange }
}

pub fn Network.add_cable(edit self, name: Name, cable: Cable) {
  claim succeeds
    == (not (old @cables).has(name)
      and cable.from != cable.to
      and (old @cables).values().sum(each => each.pairs) + cable.pairs <= max_pairs)
  claim every other: Name {
    @cables.get(other) == if succeeds and other == name { cable } else { (old @cables).get(other) }
  }

  if @cables.has(name) { fail Refusal.name_taken }
  if cable.from == cable.to { fail Refusal.same_cabinet }
  if @pair_count > max_pairs - cable.pairs { fail Refusal.too_many_pairs }
  @cables[name] = cable
  @pair_count += cable.pairs
}

// Whether any pair of this cable is joined, in any cabinet.
pub spec fn Network.uses_cable(self, name: Name) -> Bool {
  any end, _ in @wiring.mates { end.wire is :pair(cable, _) and cable == name }
}

// Whether `after` is `before` without this cable and its faulty pairs.
pub spec fn lacks_just(before: Network, name: Name, after: Network) -> Bool {
  after.exchange == before.exchange
    and identical(after.wiring, before.wiring)
    and identical(after.subscribers, before.subscribers)
    and (every other: Name {
      after.cables.get(other) == if other == name { none } else { before.cables.get(other) }
    })
    and every pair: Pair {
      after.faults.has(pair) == (before.faults.has(pair) and pair.0 != name)
    }
}

// Its faulty pairs go with it, so a cable that takes its name starts with none.
pub fn Network.remove_cable(edit self, name: Name) {
  claim succeeds == ((old @cables).has(name) and not (old self).uses_cable(name))
  claim if succeeds { lacks_just(old self, name, self) } else { identical(self, old self) }

  cable = copy @cables.get(name) else fail Refusal.no_such_cable
  for number in 1..cable.pairs + 1 {
    invariant every end, _ in @wiring.mates {
      if end.wire is :pair(other, joined) and other == name { joined >= number }
    }

    for at in [cable.from, cable.to] {
      if @wiring.mates.has(End { at, wire: :pair(name, number) }) {
        fail Refusal.cable_in_use(number, at)
      }
    }
  }

  @cables.retain((other, _) => other != name)
  @pair_count -= cable.pairs
  @faults.retain(pair => pair.0 != name)
}

// A name that's been used before gets back its drop wire, if that's still joined.
pub fn Network.add_subscriber(edit self, name: Name, subscriber: Subscriber) {
  claim succeeds
    == ((old @subscribers).size < max_subscribers
      and (every other, each in old @subscribers { other != name and each.port != subscriber.port })
      and every end, _ in @wiring.mates {
        end.wire != :house(name) or end.at == subscriber.cabinet
      })

  claim every other: Name {
    @subscribers.get(other)
      == if succeeds and other == name { subscriber } else { (old @subscribers).get(other) }
  }

  if @subscribers.has(name) { fail Refusal.name_taken }
  if @owners.has(subscriber.port) { fail Refusal.port_taken }
  if @subscribers.size >= max_subscribers { fail Refusal.too_many_subscribers }
  house = Wire.house(name)
  if @wiring.mates.any((end, _) => end.wire == house and end.at != subscriber.cabinet) {
    fail Refusal.joined_elsewhere
  }

  @subscribers[name] = subscriber
  @owners[subscriber.port] = name
}

// Frees their port. Their joins stay on record, as they do in the cabinets, until a sheet removes
// them.
pub fn Network.remove_subscriber(edit self, name: Name) {
  claim succeeds == (old @subscribers).has(name)
  claim every other: Name {
    @subscribers.get(other) == if other == name { none } else { (old @subscribers).get(other) }
  }

  port = @subscribers.get(name)?.port else fail Refusal.no_such_subscriber
  @subscribers.retain((other, _) => other != name)
  _ = @owners.swap_remove(port)
}

pub fn Network.mark_faulty(edit self, pair: Pair) {
  claim succeeds == (@cables.get(pair.0) is some(cable) and pair.1 <= cable.pairs)
  claim every other: Pair {
    @faults.has(other) == ((old @faults).has(other) or (succeeds and other == pair))
  }

  if not @has_pair(pair) { fail Refusal.no_such_pair }
  @faults.add(pair)
}

pub fn Network.mark_repaired(edit self, pair: Pair) {
  claim succeeds == (@cables.get(pair.0) is some(cable) and pair.1 <= cable.pairs)
  claim every other: Pair {
    @faults.has(other) == ((old @faults).has(other) and not (succeeds and other == pair))
  }

  if not @has_pair(pair) { fail Refusal.no_such_pair }
  @faults.retain(other => other != pair)
}

fn Network.has_pair(self, pair: Pair) -> Bool {
  @cables.get(pair.0) is some(cable) and pair.1 <= cable.pairs
}

// Where a cable that's entered at `near` comes out.
pub fn Network.far_cabinet(self, name: Name, near: Name) -> Name {
  cable = @cables.get(name) else panic("a cable that's joined is on record")
  if near == cable.from { cable.to } else { cable.from }
}

// Whether that wire really ends in that cabinet.
pub fn Network.has_end(self, end: End) -> Bool {
  match end.wire {
    :port(_) => end.at == @exchange
    :pair(name, number) => {
      @cables.get(name) is some(cable)
        and number <= cable.pairs
        and (end.at == cable.from or end.at == cable.to)
    }
    :house(name) => @subscribers.get(name)?.cabinet == end.at
  }
}

pub fn Network.connect(edit self, join: Join) {
  if not @has_end(join.end_a()) or not @has_end(join.end_b()) { fail BadJoin.no_such_end }
  if join.a == join.b { fail BadJoin.same_end }
  if not @wiring.connect(join) { fail BadJoin.end_in_use }
}

// Returns false, and changes nothing, unless these two ends are joined to each other.
pub fn Network.disconnect(edit self, join: Join) -> Bool { @wiring.disconnect(join) }

pub spec fn Network.differs_only_in_wiring(self, other: Network) -> Bool {
  @exchange == other.exchange
    and identical(@cables, other.cables)
    and identical(@subscribers, other.subscribers)
    and identical(@faults, other.faults)
}
