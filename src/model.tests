// A slow, plain model of a settlement, written from the spec. It keeps a list of joins, and finds
// who has service by spreading a signal from each port, so it calls none of the code that it
// checks.
import json { Json }
import ./lines { Condition, Line }
import ./names { Name, Pair, PairNumber, Port }
import ./steps { Step }
import ./wiring { End, Wire }

pub data Splice { at: Name, a: Wire, b: Wire }
pub data Run { name: Name, from: Name, to: Name, pairs: PairNumber }
pub data Home { name: Name, port: Port, cabinet: Name }
pub Splice is Json
pub Run is Json
pub Home is Json

// The exchange is always called "ex".
pub data Model {
  cables: List<Run> = [],
  homes: List<Home> = [],
  splices: List<Splice> = [],
  faults: List<Pair> = [],
  feeds: List<Name> = [],  // Plans reach each cabinet from these, even if its cables have gone.
}

fn Splice.touches(self, at: Name, wire: Wire) -> Bool { @at == at and (@a == wire or @b == wire) }

pub fn Splice.is_same(self, other: Splice) -> Bool {
  @at == other.at and ((@a, @b) == (other.a, other.b) or (@b, @a) == (other.a, other.b))
}

pub fn Model.has_just(self, joins: [Splice]) -> Bool {
  joins.size == @splices.size and @splices.all(splice => joins.any(each => each.is_same(splice)))
}

fn Model.cabinets_of(self, wire: Wire) -> List<Name> {
  match wire {
    :port(_) => ["ex"]
    :house(name) => @homes.filter(home => home.name == name).map(home => home.cabinet)
    :pair(name, number) => {
      cable = @cables.first_where(each => each.name == name and number <= each.pairs) else return []
      [cable.from, cable.to]
    }
  }
}

pub fn Model.has_pair(self, pair: Pair) -> Bool { @cabinets_of(:pair(pair.0, pair.1)).size > 0 }

// The lowest of this cable's pairs that's joined, and where. Its `from` cabinet wins a tie.
pub fn Model.first_joined(self, cable: Run) -> (PairNumber, Name)? {
  var joined = List<(PairNumber, Name)>()
  for splice in @splices {
    for wire in [splice.a, splice.b] {
      if wire is :pair(name, number) and name == cable.name { joined.push((number, splice.at)) }
    }
  }

  joined.sorted_by(((number, at)) => (number, at != cable.from)).first()
}

pub fn Model.without_cable(self, name: Name) -> Model {
  Model {
    ..self,
    cables: @cables.filter(cable => cable.name != name),
    faults: @faults.filter(pair => pair.0 != name),
  }
}

// Returns the numbers of the steps that couldn't be done.
pub fn Model.perform(edit self, steps: [Step]) -> List<Int> {
  var refused = List<Int>()
  for step in steps.sorted_by(each => each.action == :join) {
    splice = Splice { at: step.at, a: step.a, b: step.b }
    if step.action == :disconnect {
      if not @splices.any(each => each.is_same(splice)) { refused.push(step.number) }
      @splices.retain(each => not each.is_same(splice))
    } else if step.a != step.b and [step.a, step.b].all(wire => {
      @cabinets_of(wire).has(step.at) and not @splices.any(each => each.touches(step.at, wire))
    }) {
      @splices.push(splice)
    } else {
      refused.push(step.number)
    }
  }

  refused
}

// Whether these steps can all be done, and leave nobody out.
pub fn Model.passes(self, steps: [Step]) -> Bool {
  var outcome = copy self
  outcome.perform(steps).is_empty() and outcome.lines_out().is_empty()
}

// Returns false if the name or the port is in use, or the house would have two ends.
pub fn Model.move_in(edit self, home: Home) -> Bool {
  if @homes.any(other => other.name == home.name or other.port == home.port) { return false }
  if @splices.any(each => each.at != home.cabinet and each.touches(each.at, :house(home.name))) {
    return false
  }

  @homes.push(home)
  true
}

// Whether these steps could still be done if this subscriber had gone.
pub fn Model.can_spare(self, name: Name, to_do: [Step]) -> Bool {
  var without = Model { ..self, homes: @homes.filter(home => home.name != name) }
  without.perform(to_do).is_empty()
}

pub fn Model.lines_out(self) -> List<Line> {
  @homes.map(home => @line_of(home)).filter(line => line.condition != :working)
}

// The ends that a signal from this port gets to, in the order that it does.
fn Model.live_ends(self, port: Port) -> List<End> {
  var live: List<End> = [End { at: "ex", wire: :port(port) }], count = 0
  while live.size > count {
    count = live.size
    for splice in @splices {
      for (near, far) in [(splice.a, splice.b), (splice.b, splice.a)] {
        if not live.has(End { at: splice.at, wire: near }) { continue }
        live.push_unique(End { at: splice.at, wire: far })
        if far is not :pair(_, _) { continue }
        for at in @cabinets_of(far) { live.push_unique(End { at, wire: far }) }
      }
    }
  }

  live
}

fn Model.line_of(self, home: Home) -> Line {
  live = @live_ends(home.port)
  var path = List<Pair>()
  for end in live {
    if end.wire is :pair(cable, number) { path.push_unique((cable, number)) }
  }

  faulty_pairs = path.filter(pair => @faults.has(pair))
  condition: Condition = if live.has(End { at: home.cabinet, wire: :house(home.name) }) {
    if faulty_pairs.is_empty() { :working } else { :faulty_pair }
  } else if live.count(end => end.wire is not :pair(_, _)) > 1 {
    :crossed
  } else {
    :dead_end
  }

  ends = live[live.size - 1]
  Line { subscriber: home.name, port: home.port, condition, path, faulty_pairs, ends }
}
