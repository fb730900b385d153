// Measures the records in entries, by which src/room.stet decides whether a plan fits.
import ./amendment { Amendment }
import ./network { Network }
import ./sheet { Sheet }
import ./state { State }

// An entry is a part of the records that takes up to about 260 bytes of memory, such as a step.
// A settlement, a sheet or an amendment counts as this many, besides those that it holds.
const own_entries = 10

pub fn entry_count(state: State) -> Int {
  state.networks.all().keys().sum(name => {
    in_network = state.networks.read(name, network_entries) else panic("it was just listed")
    in_network + state.sheets.sum_by(it => it.entries, name)
  })
}

// The sheets' index keeps a total of these, so that counting them reads no sheet.
pub fn sheet_entries(sheet: Sheet) -> Int {
  own_entries
    + sheet.step_count()
    + sheet.amendments.sum(each => amendment_entries(each.amendment))
    + (sheet.waiting.map(amendment_entries) else 0)
}

fn amendment_entries(amendment: Amendment) -> Int {
  own_entries + amendment.drop.size + amendment.add.size
}

fn network_entries(network: Network) -> Int {
  own_entries
    + network.cables.size
    + network.subscribers.size
    + network.wiring.mates.size
    + network.faults.size
}
