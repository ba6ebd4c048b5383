// The state that all connections share. A change runs on a draft, so if it fails or panics, the
// state stays as it was and the other connections carry on.
import shared_state { SharedState, Table, Visitor }
import ./names { Name }

pub shared port Shared = SharedState<Broker>

pub type Broker { clients: Table<Name, Client> = Table() }

type Client {}

fn Broker.visit_tables(edit self, edit visitor: Visitor) { @clients.visit(edit visitor) }

pub fn new() -> SharedState<Broker> { shared_state.new(Broker {}, Broker.visit_tables) }

// Returns false if another client has the name.
pub fn Broker.join(edit self, name: Name) -> Bool {
  if @clients.has(name) { return false }
  @clients.put(name, Client {})
  true
}

pub fn Broker.leave(edit self, name: Name) { @clients.remove(name) }
