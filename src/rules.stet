// The tests behind `State.rules`. Each compares the State before a change with the State after it.
import server/private_rows { Private }
import ./state { State }

pub fn statements_are_own(before: State, after: State, user_id: Str) -> Bool {
  after.statements.all_new_values(before.statements, row => row.owner, id => id == user_id)
}

pub fn words_are_fixed(before: State, after: State) -> Bool {
  after.statements.all_changes(before.statements, (_, old_row, new_row) => {
    was = inside(old_row) else return true
    now = inside(new_row) else return false
    old_row?.owner == new_row?.owner
      and was.permission.sentences == now.permission.sentences
      and was.credit == now.credit
      and was.email == now.email
  })
}

pub fn terms_are_own(before: State, after: State, user_id: Str) -> Bool {
  after.statements.all_changes(before.statements, (_, old_row, new_row) => {
    was = inside(old_row) else return true
    now = inside(new_row) else return true
    old_row?.owner == user_id or was.permission == now.permission
  })
}

pub fn withdrawals_are_final(before: State, after: State) -> Bool {
  after.statements.all_changes(before.statements, (_, old_row, new_row) => {
    was = inside(old_row) else return true
    now = inside(new_row) else return true
    now.permission.is_withdrawn or not was.permission.is_withdrawn
  })
}

// A claim in main.stet keeps everything but the rules from reaching this.
fn inside<T: Copy + Owned>(row: Private<T>?) -> T? {
  stored = try row
  copy try stored.read(private_rows.read_as(stored.owner))
}
