// One settlement's copper network, as it's recorded to be now.
import server/store
import ./names { Name, PairNumber }

// Every join uses wire ends, so this also limits how many joins there are to store and trace.
pub const max_pairs = 50_000

// A cable runs between two cabinets. The exchange's main frame counts as a cabinet.
pub data Cable { from: Name, to: Name, pairs: PairNumber }

// Why something can't be added to a network.
pub type Refusal = name_taken | same_cabinet | too_many_pairs

pub type Network {
  pub readonly exchange: Name,
  pub readonly cables: Map<Name, Cable> = Map(),
  pub readonly pair_count: Int = 0,
}

pub Network is store.Row, Equal

pub fn Network.new(exchange: Name) -> Network { Network { exchange } }

pub fn Network.add_cable(edit self, name: Name, cable: Cable) {
  if @cables.has(name) { fail Refusal.name_taken }
  if cable.from == cable.to { fail Refusal.same_cabinet }
  if @pair_count > max_pairs - cable.pairs { fail Refusal.too_many_pairs }
  @cables[name] = cable
  @pair_count += cable.pairs
}
