// A slow, plain model of a settlement, written from the spec. It keeps a list of joins, and finds
// who has service by spreading a signal from each port, so it calls none of the code that it
// checks.
import ./names { Name, Pair }
import ./steps { Step }
import ./wiring { Wire }

pub data Splice { at: Name, a: Wire, b: Wire }

// Each of these cables has four pairs. The subscribers all live at the quay, and have ports 1 to 3.
pub const cables: List<(Name, Name, Name)> = [
  ("old", "ex", "hill"),
  ("new", "hill", "ex"),
  ("branch", "hill", "quay"),
]

pub const houses: List<Name> = ["ane", "bo", "cai"]

pub data Model { splices: List<Splice> = [], faults: List<Pair> = [] }

fn Splice.touches(self, at: Name, wire: Wire) -> Bool { @at == at and (@a == wire or @b == wire) }

pub fn Splice.is_same(self, other: Splice) -> Bool {
  @at == other.at and ((@a, @b) == (other.a, other.b) or (@b, @a) == (other.a, other.b))
}

fn ends_in(wire: Wire, at: Name) -> Bool {
  match wire {
    :port(_) => at == "ex"
    :house(name) => at == "quay" and houses.has(name)
    :pair(cable, number) =>
      number <= 4 and cables.any(((name, from, to)) => name == cable and (at == from or at == to))
  }
}

// Returns the numbers of the steps that couldn't be done.
pub fn Model.perform(edit self, steps: [Step]) -> List<Int> {
  var refused = List<Int>()
  for step in steps.sorted_by(each => each.action == :join) {
    splice = Splice { at: step.at, a: step.a, b: step.b }
    if step.action == :disconnect {
      if not @splices.any(each => each.is_same(splice)) { refused.push(step.number) }
      @splices.retain(each => not each.is_same(splice))
    } else if step.a != step.b and [step.a, step.b].all(wire => {
      ends_in(wire, step.at) and not @splices.any(each => each.touches(step.at, wire))
    }) {
      @splices.push(splice)
    } else {
      refused.push(step.number)
    }
  }

  refused
}

pub fn Model.who_is_out(self) -> List<Name> {
  var out = List<Name>()
  for i, name in houses {
    var live: List<Wire> = [:port(i + 1)]
    for _ in @splices {
      for splice in @splices {
        if live.has(splice.a) { live.push_unique(splice.b) }
        if live.has(splice.b) { live.push_unique(splice.a) }
      }
    }

    is_noisy = @faults.any(((cable, number)) => live.has(:pair(cable, number)))
    if is_noisy or not live.has(:house(name)) { out.push(name) }
  }

  out
}
