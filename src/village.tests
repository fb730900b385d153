// A small network, a cutover for it and a stamp, which several modules' tests share.
import ./names { Name, PairNumber }
import ./network { Cable, Network, Subscriber }
import ./sheet { Stamp }
import ./steps { Action, Step }
import ./wiring { Join, Wire }

// Ane's and Bo's lines run over the old cable, on pairs 1 and 2. The new one lies beside it.
pub fn village() -> Network {
  var network = Network("ex")
  for name in ["old", "new"] {
    network.add_cable(name, Cable { from: "ex", to: "hill", pairs: 4 })
  }

  for (name, number) in [("ane", 1), ("bo", 2)] {
    network.add_subscriber(name, Subscriber { port: number, cabinet: "hill" })
    network.connect(Join { at: "ex", a: :port(number), b: :pair("old", number) })
    network.connect(Join { at: "hill", a: :pair("old", number), b: :house(name) })
  }

  network
}

pub fn by(name: Str) -> Stamp { Stamp { member_id: name, name, at: Moment.epoch() } }

pub type Row = (Action, Name, Wire, Wire)

// The four steps that move a line from its old pair to pair `to` of the new cable.
pub fn move_line(name: Name, number: PairNumber, to: PairNumber) -> List<Row> {
  [
    (:disconnect, "ex", :port(number), :pair("old", number)),
    (:join, "ex", :port(number), :pair("new", to)),
    (:disconnect, "hill", :house(name), :pair("old", number)),
    (:join, "hill", :house(name), :pair("new", to)),
  ]
}

pub fn numbered(rows: [Row]) -> List<Step> {
  var steps = List<Step>()
  for i, (action, at, a, b) in rows { steps.push(Step { number: i + 1, action, at, a, b }) }
  steps
}

// Steps 1 to 4 move Ane to the new cable's pair 1, and 5 to 8 move Bo to its pair 2.
pub fn cutover() -> List<Step> { numbered(move_line("ane", 1, 1) + move_line("bo", 2, 2)) }
