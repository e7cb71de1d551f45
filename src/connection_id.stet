// No two connections have the same one, even after the first has closed.
pub type ConnectionId = distinct Int
