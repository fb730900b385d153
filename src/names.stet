// The names and numbers by which people refer to the parts of a network.

// Names a settlement, a cabinet, a cable or a subscriber. Capitals aren't allowed, so that one
// thing can't go by two spellings, and a name needs no escaping in a path.
pub type Name = Text
  where 1 <= it.size <= 32 and it.bytes.all(byte => byte is 'a'..='z' | '0'..='9' | '-'),
    "must be 1 to 32 lower-case letters, digits or hyphens"

// A cable's pairs are numbered from 1.
pub type PairNumber = Int where 1 <= it <= 4_800

// A cable and the number of one of its pairs.
pub type Pair = (Name, PairNumber)

// The exchange's ports are numbered from 1.
pub type Port = Int where 1 <= it <= 99_999
