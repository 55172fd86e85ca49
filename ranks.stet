// An item's position in a linked list, for proofs. Links go in order of rank and skip no item, so a
// walk along them ends, and meets every item on its way.
pub spec data Rank { value: Int }
