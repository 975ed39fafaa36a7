// What the page is told about each kind of row.
import time { Date }
import server/backend { User }
import ../share/permission { Permission }
import ./access { Visible }
import ./account
import ./records { Statement }
import ./state { State }

pub data ShownStatement {
  key id: Text,
  customer: Text,
  email: Text,
  credit: Text,
  permission: Permission,
  is_in_force: Bool,
  may_change: Bool,
}

pub fn statement(db: State, user: User, today: Date, found: Visible<Statement>) -> ShownStatement {
  given = found.row.permission
  ShownStatement {
    id: found.id,
    customer: account.name_of(db, found.customer_id),
    email: found.row.email,
    credit: found.row.credit,
    permission: given,
    is_in_force: given.is_in_force(today),
    may_change: found.is_about(user) and not given.is_withdrawn,
  }
}
