// Generated settlements, and plans for them that are right but for one slip at most.
import ./model { Home, Model, Run, Splice }
import ./names { Name, Pair }
import ./steps { Action, Step }
import ./village { Row, numbered }
import ./wiring { Wire }

pub type Small = Int where 0 <= it <= 11

const cabinets: List<Name> = ["ex", "hill", "quay", "school"]
const houses: List<Name> = ["ane", "bo", "cai", "dina"]

// The cabinets form a tree. Each is fed from an earlier one, by an old and a new cable of four
// pairs, which were entered in opposite directions. `homes` says which cabinet each subscriber is
// at.
pub data Layout { feeds: [Small; 3], homes: [Small?; 4] }

// What a plan does with the lines that feed one cabinet.
pub data Choice { uses_new: Bool, shift: Small }

pub data Plan { choices: [Choice; 3], slip: Slip? }
pub type Slip = forget(Small) | repeat(Small) | swap_houses | stray(Action, Small, Small, Small)

pub const on_old_cables = Plan { choices: [Choice { uses_new: false, shift: 0 }; 3], slip: none }

fn cable_to(cabinet: Name, is_new: Bool) -> Name {
  "{if is_new { "new" } else { "old" }}-{cabinet}"
}

// Nothing is joined yet.
pub fn Layout.to_model(self) -> Model {
  var model = Model {}
  for i, feed in @feeds {
    (near, far) = (cabinets[feed % (i + 1)], cabinets[i + 1])
    model.feeds.push(near)
    model.cables.push(Run { name: cable_to(far, false), from: near, to: far, pairs: 4 })
    model.cables.push(Run { name: cable_to(far, true), from: far, to: near, pairs: 4 })
  }

  for i, home in @homes {
    if home is some(at) { model.homes.push(home_for(i, i, at)) }
  }

  model
}

pub fn house_for(n: Small) -> Name { houses[n % 4] }

// The smallest numbers give the cabinet that may be furthest away.
pub fn home_for(who: Small, port: Small, at: Small) -> Home {
  Home { name: house_for(who), port: port % 5 + 1, cabinet: cabinets[3 - at % 4] }
}

// The smallest numbers give a cable that can be added, and the largest a name that's in use.
pub fn run_for(name: Small, from: Small, to: Small, pairs: Small) -> Run {
  Run {
    name: if name < 10 { "spare-{name % 3}" } else { cable_to("hill", name == 10) },
    from: cabinets[from % 4],
    to: cabinets[3 - to % 4],
    pairs: pairs + 2,
  }
}

pub fn pair_for(cable: Small, number: Small) -> Pair {
  (cable_to(cabinets[3 - cable % 3], cable >= 6), number % 4 + 1)
}

fn wire_for(n: Small) -> Wire {
  match n {
    0..=1 => :port(n * 4 + 1)
    2 => :house("ane")
    3 => :pair("old-hill", 5)
    else => :pair(pair_for(n, n).0, n % 4 + 1)
  }
}

// The joins that take each subscriber's line back from their house to their port.
fn Plan.joins(self, model: Model) -> List<Splice> {
  var joins = List<Splice>()
  for i, home in model.homes {
    served = model.homes[if @slip is some(:swap_houses) { model.homes.size - 1 - i } else { i }]
    var at = served.cabinet, wire = Wire.house(served.name)
    while cabinets.find(at) is some(place) and place > 0 {
      choice = @choices[place - 1]
      pair = Wire.pair(cable_to(at, choice.uses_new), (i + choice.shift) % 4 + 1)
      joins.push(Splice { at, a: pair, b: wire })
      (at, wire) = (model.feeds[place - 1], pair)
    }

    joins.push(Splice { at, a: :port(home.port), b: wire })
  }

  joins
}

pub fn Plan.steps(self, model: Model) -> List<Step> {
  wanted = @joins(model)
  var rows = List<Row>()
  for splice in model.splices {
    if not wanted.any(each => each.is_same(splice)) {
      rows.push((:disconnect, splice.at, splice.b, splice.a))
    }
  }

  for splice in wanted {
    if not model.splices.any(each => each.is_same(splice)) {
      rows.push((:join, splice.at, splice.a, splice.b))
    }
  }

  match @slip {
    some(:forget(i)) if i < rows.size => _ = rows.remove(i)
    some(:repeat(i)) if i < rows.size => rows.push(rows[i])
    some(:stray(action, at, a, b)) =>
      rows.push((action, cabinets[at % 4], wire_for(a), wire_for(b)))
    else => {}
  }

  numbered(rows)
}

// A report is of the steps whose bits are set.
pub type Event =
  | plan(Plan)
  | report(u32)
  | report_next(Small)
  | finish
  | cancel
  | fault(Small, Small)
  | repair(Small)
  | move_in(Small, Small, Small)
  | move_out(Small)

pub fn with_bits(steps: [Step], bits: u32) -> List<Step> {
  steps.filter(step => ((bits >> (step.number % 32)) & 1) == 1)
}
