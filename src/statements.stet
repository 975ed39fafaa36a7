// The statements that customers give.
import server/backend { User }
import ../share/permission { Permission }
import ./access
import ./state { State }

pub data ShownStatement { key id: Text, credit: Text, permission: Permission }

export query mine(user: User, db: State) -> List<ShownStatement> {
  access.own_statements(db, user)
    .map(it => ShownStatement { id: it.id, credit: it.row.credit, permission: it.row.permission })
}
