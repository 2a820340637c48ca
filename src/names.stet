// What things are called.

const name_bytes = ascii_set_where(c => c is 'a'..='z' | 'A'..='Z' | '0'..='9' | '-' | '_' | '.')

// A name is always one word of a reply.
pub type Name = Text where 1 <= it.size <= 64 and it.bytes.all(byte => name_bytes.has(byte))

pub const max_leaf_number = 9_999

// A leaf's place in the order that its log was sliced.
pub type LeafNumber = Int where 1 <= it <= max_leaf_number

// In the order of these keys, a log's leaves are next to each other, in sequence.
pub type LeafKey = (Name, LeafNumber)

// Some of one log's leaves, as CHOOSE and CUT name them. They may be in any order.
pub data LeafList { log: Name, numbers: List<LeafNumber> }

pub fn leaf_name(key: LeafKey) -> Text { "leaf {key.0} {key.1}" }
