// What every block has in common, whichever method it takes.

must not panic

pub const block_length = 1024

// A number of values in one block.
pub type Count = Int where 0 <= it <= block_length

// A block has a field that no writer would have written.
pub data Impossible {}
