// Traces each subscriber's line from their exchange port.
import json { Json }
import ./names { Name, Pair, Port }
import ./network { Network, Subscriber, lacks_just }
import ./wiring { End }

// ## What it means to have service
// The claims are about these definitions, which share no code with the tracing.

// Whether `from` is joined to `goal` through exactly this many pairs, none of them faulty.
pub spec fn leads_to(network: Network, from: End, goal: End, pairs: Int) -> Bool {
  near = network.wiring.mates.get(from) else return false
  if pairs <= 0 { return near == goal }
  :pair(name, number) = near.wire else return false
  cable = network.cables.get(name) else return false
  far = End { at: if near.at == cable.from { cable.to } else { cable.from }, wire: near.wire }
  not network.faults.has((name, number)) and leads_to(network, far, goal, pairs - 1)
}

pub spec data Length { pairs: Int }

pub spec fn reaches(network: Network, from: End, goal: End) -> Bool {
  any length: Length { leads_to(network, from, goal, length.pairs) }
}

// Whether this subscriber's own port reaches their own house over sound pairs.
pub spec fn has_service(network: Network, name: Name, subscriber: Subscriber) -> Bool {
  port = End { at: network.exchange, wire: :port(subscriber.port) }
  reaches(network, port, End { at: subscriber.cabinet, wire: :house(name) })
}

// ## Tracing

// A crossed line arrives at another house or another port. One that's crossed or has a dead end may
// have faulty pairs as well.
pub type Condition = working | faulty_pair | crossed | dead_end

pub data Line {
  subscriber: Name,
  port: Port,
  condition: Condition,
  path: List<Pair>,  // in order, from the exchange
  faulty_pairs: List<Pair>,
  ends: End,
}

pub Line is Json

// The end that a line from `start` comes out at after just these pairs, in this order. It's none if
// the joins don't take it that way.
pub spec fn end_after(network: Network, start: End, path: [Pair]) -> End? {
  (name, number) = path.last() else return start
  near = try network.wiring.mates.get(try end_after(network, start, path[..path.size - 1]))
  cable = try network.cables.get(name)
  if near.wire != :pair(name, number) { return none }
  End { at: if near.at == cable.from { cable.to } else { cable.from }, wire: near.wire }
}

// Whether all that `line` says is so: its path follows the joins from the subscriber's port for as
// long as there are pairs, it ends where that does, and its condition is what's found there.
pub spec fn is_true_line(network: Network, subscriber: Subscriber, line: Line) -> Bool {
  opaque

  port = End { at: network.exchange, wire: :port(subscriber.port) }
  house = End { at: subscriber.cabinet, wire: :house(line.subscriber) }
  last = end_after(network, port, line.path) else return false
  line.port == subscriber.port
    and line.faulty_pairs == line.path.filter(pair => network.faults.has(pair))
    and match network.wiring.mates.get(last) {
      none => line.ends == last and line.condition == :dead_end
      some(mate) => line.ends == mate and match line.condition {
        :working => mate == house and line.faulty_pairs.is_empty()
        :faulty_pair => mate == house and not line.faulty_pairs.is_empty()
        :crossed => mate != house and mate.wire is not :pair(_, _)
        :dead_end => false
      }
    }
}

// Whether `lines` has one true line for each subscriber who's without service, and nothing else.
pub spec fn is_outage_list(network: Network, lines: [Line]) -> Bool {
  names_those_out = every name, subscriber in network.subscribers {
    lines.any(line => line.subscriber == name) == not has_service(network, name, subscriber)
  }

  names_those_out and lines.all_distinct(line => line.subscriber) and every line in lines {
    network.subscribers.get(line.subscriber) is some(subscriber)
      and is_true_line(network, subscriber, line)
  }
}

pub fn trace_line(network: Network, name: Name, subscriber: Subscriber) -> Line {
  claim terminates
  claim result.subscriber == name
  claim (result.condition == :working) == has_service(network, name, subscriber)
  claim is_true_line(network, subscriber, result)

  house = End { at: subscriber.cabinet, wire: :house(name) }
  var end = End { at: network.exchange, wire: :port(subscriber.port) }
  var path = List<Pair>(), faulty_pairs = List<Pair>(), condition = Condition.dead_end

  spec port = end

  // This can't go round in a circle: a port has no pair behind it, and no end has two joins.
  spec var passed = SpecSet<End>()
  spec var ahead = SpecSet.of(network.wiring.mates.keys())
  loop {
    decreases ahead.size()
    invariant every joined, _ in network.wiring.mates { ahead.has(joined) or passed.has(joined) }
    invariant not passed.has(end) and comes_from(network, end, passed)
    invariant every earlier: End {
      if passed.has(earlier) { comes_from(network, earlier, passed) }
    }

    invariant condition == :dead_end and end_after(network, port, path) == end
    invariant faulty_pairs == path.filter(pair => network.faults.has(pair))
    invariant has_service(network, name, subscriber)
      == (faulty_pairs.is_empty() and reaches(network, end, house))

    proof one_join_on(network, end, house)
    near = network.wiring.mates.get(end) else break
    :pair(cable, number) = near.wire else {
      end = near
      condition = if near != house {
        :crossed
      } else if faulty_pairs.is_empty() {
        :working
      } else {
        :faulty_pair
      }

      break
    }

    spec passed = passed.with_key(end)
    spec ahead = ahead.without(end)
    path.push((cable, number))
    if network.faults.has((cable, number)) { faulty_pairs.push((cable, number)) }
    end = End { at: network.far_cabinet(cable, near.at), wire: near.wire }
  }

  Line { subscriber: name, port: subscriber.port, condition, path, faulty_pairs, ends: end }
}

// The lines that don't work, in the order in which their subscribers were added.
pub fn outages(network: Network) -> List<Line> {
  claim is_outage_list(network, result)

  var broken = List<Line>()
  for name, subscriber in network.subscribers {
    invariant broken.all_distinct(line => line.subscriber)
    invariant every line in broken {
      not _rest.has(line.subscriber)
        and network.subscribers.get(line.subscriber) is some(traced)
        and is_true_line(network, traced, line)
        and not has_service(network, line.subscriber, traced)
    }

    invariant every earlier, traced in network.subscribers {
      _rest.has(earlier)
        or has_service(network, earlier, traced)
        or broken.any(line => line.subscriber == earlier)
    }

    line = trace_line(network, name, subscriber)
    if line.condition != :working { broken.push(line) }
  }

  broken
}

// Removing a cable changes no line's path, faulty pairs, end or condition.
pub proof fn a_removal_changes_no_line(
  before: Network,
  cable: Name,
  after: Network,
  subscriber: Subscriber,
  line: Line,
) {
  require lacks_just(before, cable, after)
  claim is_true_line(before, subscriber, line) == is_true_line(after, subscriber, line)

  port = End { at: before.exchange, wire: :port(subscriber.port) }
  a_removal_changes_no_path(before, cable, after, port, line.path)
}

proof fn a_removal_changes_no_path(
  before: Network,
  cable: Name,
  after: Network,
  start: End,
  path: [Pair],
) {
  require lacks_just(before, cable, after)
  claim end_after(before, start, path) == end_after(after, start, path)
  claim if end_after(before, start, path) is not none {
    path.filter(pair => before.faults.has(pair)) == path.filter(pair => after.faults.has(pair))
  }

  if path.size > 0 {
    a_removal_changes_no_path(before, cable, after, start, path[..path.size - 1])
  }
}

// A path to a house either ends at the next join, or goes on from the far end of a sound pair.
proof fn one_join_on(network: Network, from: End, goal: End) {
  require goal.wire is :house(_)
  claim reaches(network, from, goal) == goes_on(network, from, goal)

  prove if goes_on(network, from, goal) { reaches(network, from, goal) } by {
    if network.wiring.mates.get(from) == goal {
      has_length(network, from, goal, Length { pairs: 0 })
    } else if beyond(network, from) is some(far) {
      prove every length: Length {
        if leads_to(network, far, goal, length.pairs) { reaches(network, from, goal) }
      } by {
        has_length(network, from, goal, Length { pairs: max(length.pairs, 0) + 1 })
      }
    }
  }

  prove every length: Length {
    if leads_to(network, from, goal, length.pairs) { goes_on(network, from, goal) }
  } by {
    if length.pairs > 0 and beyond(network, from) is some(far) {
      has_length(network, far, goal, Length { pairs: length.pairs - 1 })
    }
  }
}

// Whether `end` is a port, or else the other end of its pair is joined to one that's been passed.
spec fn comes_from(network: Network, end: End, passed: SpecSet<End>) -> Bool {
  :pair(name, _) = end.wire else return true
  cable = network.cables.get(name) else return false
  behind = End { at: if end.at == cable.from { cable.to } else { cable.from }, wire: end.wire }
  network.wiring.mates.get(behind) is some(earlier) and passed.has(earlier)
}

// The far end of the pair that `from` is joined to, if that pair is sound.
pub spec fn beyond(network: Network, from: End) -> End? {
  near = try network.wiring.mates.get(from)
  :pair(name, number) = near.wire else return none
  cable = try network.cables.get(name)
  if network.faults.has((name, number)) { return none }
  End { at: if near.at == cable.from { cable.to } else { cable.from }, wire: near.wire }
}

spec fn goes_on(network: Network, from: End, goal: End) -> Bool {
  network.wiring.mates.get(from) == goal
    or (beyond(network, from) is some(far) and reaches(network, far, goal))
}

proof fn has_length(network: Network, from: End, goal: End, length: Length) {
  require leads_to(network, from, goal, length.pairs)
  claim reaches(network, from, goal)
}
