// Members are invited. If people could create their own accounts, one of them could enter a draw
// under many addresses.
pub const anyone_may_join = false
