// Which wire ends are joined to which. The two wires of a pair are always handled together.
import json { Json }
import server/store
import ./names { Name, PairNumber, Port }

// In JSON these are {"port":7}, {"pair":["old",12]} and {"house":"ane"}. A house stands for the
// drop wire of the subscriber with that name.
pub type Wire = port(Port) | pair(Name, PairNumber) | house(Name)
pub Wire is Json

pub fn Wire.is_in(self, cable: Name) -> Bool { self is :pair(name, _) and name == cable }

// A wire's end in one cabinet. A pair has two ends, and a port or a house has one.
pub data End { at: Name, wire: Wire }
pub End is Json

// Two wires that meet in a cabinet, in either order.
pub data Join { at: Name, a: Wire, b: Wire }
pub Join is Json

pub fn Join.end_a(self) -> End { End { at: @at, wire: @a } }
pub fn Join.end_b(self) -> End { End { at: @at, wire: @b } }

// Whether this is the join of `one` and `other`.
pub spec fn Join.links(self, one: End, other: End) -> Bool {
  one.at == @at
    and other.at == @at
    and ((one.wire == @a and other.wire == @b) or (one.wire == @b and other.wire == @a))
}

pub type Wiring { pub readonly mates: Map<End, End> = Map() }
  // An end has one mate at most, and is its mate's mate, so no two ends are joined to the same one.
  claim every end, mate in @mates {
    @mates.get(mate) == end and mate != end and mate.at == end.at
  }

pub Wiring is store.Row, Equal

pub fn Wiring.new() -> Wiring { Wiring {} }

pub proof fn no_end_is_joined_to_two(wiring: Wiring, end: End, one: End, other: End) {
  require wiring.mates.get(one) == end or wiring.mates.get(end) == one
  require wiring.mates.get(other) == end or wiring.mates.get(end) == other
  claim one == other
}

// Returns false, and changes nothing, unless these are two different ends that are both free.
pub fn Wiring.connect(edit self, join: Join) -> Bool {
  claim result
    == (join.a != join.b
      and not (old @mates).has(join.end_a())
      and not (old @mates).has(join.end_b()))
  claim every one: End {
    every other: End {
      (@mates.get(one) == other)
        == ((old @mates).get(one) == other or (result and join.links(one, other)))
    }
  }

  (a, b) = (join.end_a(), join.end_b())
  if a == b or @mates.has(a) or @mates.has(b) { return false }
  @mates[a] = b
  @mates[b] = a
  true
}

// Returns false, and changes nothing, unless these two ends are joined to each other.
pub fn Wiring.disconnect(edit self, join: Join) -> Bool {
  claim result == ((old @mates).get(join.end_a()) == join.end_b())
  claim every one: End {
    every other: End {
      (@mates.get(one) == other) == ((old @mates).get(one) == other and not join.links(one, other))
    }
  }

  (a, b) = (join.end_a(), join.end_b())
  if @mates.get(a) != b { return false }
  _ = @mates.swap_remove(a)
  _ = @mates.swap_remove(b)
  true
}

// Lists each join once.
pub fn Wiring.joins(self) -> List<Join> {
  var joins = List<Join>(), listed = Set<End>()
  for end, mate in @mates {
    if listed.has(end) { continue }
    listed.add(mate)
    joins.push(Join { at: end.at, a: end.wire, b: mate.wire })
  }

  joins
}
