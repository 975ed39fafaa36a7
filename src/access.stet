// Who may see and do what. Queries and mutations get their rows from these functions, and don't
// test the user themselves.
import server/backend { User }
import server/private_rows { Private }
import ./records { Statement }
import ./roles { Role }
import ./state { State }

// A row that the user may see, with its id and the id of the customer whose words it's about.
pub data Visible<T> { id: Text, customer_id: Text, row: T }

// This is the only way that a query or a mutation can look inside a customer's row.
pub fn open<T: Copy + Owned>(user: User, id: Str, stored: Private<T>) -> Visible<T>? {
  claim (result is not none) == (stored.owner == user.id or user.role >= Role.marketer.rank())

  if stored.owner != user.id and user.role < Role.marketer.rank() { return none }
  row = try stored.read(private_rows.read_as(stored.owner))
  Visible { id, customer_id: stored.owner, row: copy row }
}

// Lists come newest first.
pub fn own_statements(db: State, user: User) -> List<Visible<Statement>> {
  ids = db.statements.all_with_key(it => it.customer, user.id).reversed().keys()
  ids.filter_map(id => open(user, id, try db.statements.get(id)))
}
