// Limits each client's connections, so that one that leaks them can't shut out the others.

const max_connections = 16

// One of a client's open connections. A later one has a higher number.
pub data OpenConnection { number: Int, has_hung_up: Bool }

// Returns the number of the connection to close, if the client has no room for another. That's the
// earliest, but one that has hung up and is only owed replies goes first, since its client no
// longer counts it.
pub fn to_replace(connections: [OpenConnection]) -> Int? {
  if connections.size < max_connections { return none }
  hung_up = connections.filter(connection => connection.has_hung_up)
  earliest_of(hung_up) else earliest_of(connections)
}

fn earliest_of(connections: [OpenConnection]) -> Int? {
  connections.min_by(connection => connection.number)?.number
}
