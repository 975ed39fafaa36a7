// What the page is told about each kind of row.
import time { Date }
import server/backend { User }
import ../share/permission { Channel, Permission }
import ../share/renewal { RenewalStanding, is_running_out }
import ../share/standing { Consent, Overrides, Standing, no_overrides }
import ./access { Visible }
import ./account
import ./book
import ./records { Quotation, Renewal, Statement }
import ./state { State }

pub data ShownStatement {
  key id: Text,
  customer: Text,
  email: Text,
  credit: Text,
  permission: Permission,
  is_in_force: Bool,
  is_own: Bool,
  may_change: Bool,
  may_quote: Bool,
  renewal_id: Text?,  // of the one that's waiting
  may_ask_to_renew: Bool,
}

pub fn statement(db: State, user: User, today: Date, found: Visible<Statement>) -> ShownStatement {
  permission = found.row.permission
  waiting = access.unanswered_renewals_of(db, user, found.id)
    .first_where(it => it.row.standing(permission, today) is :waiting)
  ShownStatement {
    id: found.id,
    customer: account.name_of(db, found.customer_id),
    email: found.row.email,
    credit: found.row.credit,
    permission: permission,
    is_in_force: permission.is_in_force(today),
    is_own: found.is_about(user),
    may_change: found.is_about(user) and not permission.is_withdrawn,
    may_quote: access.is_staff(user) and permission.is_in_force(today),
    renewal_id: waiting?.id,
    may_ask_to_renew: access.is_staff(user) and not permission.is_withdrawn and waiting is none,
  }
}

pub data ShownQuotation {
  key id: Text,
  statement: ShownStatement,
  wording: Text,
  channel: Channel,
  place: Text,
  note: Text,
  marketer: Text,
  submitted_at: Moment,
  standing: Standing,
  consent: Consent,
  approved_in: Int,
  has_said_no: Bool,  // to this use, and hasn't approved it since
  is_running_out: Bool,
  may_answer: Bool,
  may_revoke: Bool,
  may_cancel: Bool,
  may_take_down: Bool,
  may_move: Bool,
}

// Whether this shows the use as it was saved, and where it really stands.
pub spec fn ShownQuotation.is_true_to(self, db: State, today: Date) -> Bool {
  db.quotation(@id) is some(saved)
    and @statement.id == saved.statement_id
    and @wording == saved.use.wording
    and @channel == saved.use.channel
    and @place == saved.place
    and @has_said_no == book.has_said_no(db, saved)
    and book.agrees_with(db, @id, today, @standing)
    and (@standing is :waiting) == book.is_waiting(db, @id, today)
}

pub spec fn ShownQuotation.has_last_day_in(self, db: State) -> Bool {
  @standing is :cleared(last_day) | :must_come_down(:ended(last_day))
    and book.last_day(db, @id) == last_day
}

pub fn quotation(
  db: State,
  user: User,
  today: Date,
  found: Visible<Quotation>,
  overrides: Overrides,
) -> ShownQuotation {
  proved require identical(db.quotation(found.id), some(found.row))

  claim succeeds == access.may_see_statement(db, user, found.row.statement_id)
  claim if succeeds { result.id == found.id }
  claim if succeeds and book.has_overrides(db, found.id, found.row, overrides) {
    result.is_true_to(db, today)
  }

  // If only a last day could stop the use, its standing has that day.
  claim if succeeds and overrides == no_overrides and book.is_renewable(db, found.id) {
    result.has_last_day_in(db)
  }

  (saved, use) = (found.row, found.row.use)
  quoted = access.statement(db, user, saved.statement_id)
  standing = use.standing(overrides, quoted.row.permission, today)
  is_open = not use.is_closed and overrides.replaced_by is none
  may_close = access.is_staff(user) and is_open
  ShownQuotation {
    id: found.id,
    statement: statement(db, user, today, quoted),
    wording: use.wording,
    channel: use.channel,
    place: saved.place,
    note: saved.note,
    marketer: account.name_of(db, saved.marketer_id),
    submitted_at: saved.submitted_at,
    standing,
    consent: use.consent,
    approved_in: use.approved_in,
    has_said_no: overrides.has_said_no,
    is_running_out: is_running_out(standing, today),
    may_answer: found.is_about(user) and standing is :waiting,
    may_revoke: found.is_about(user) and use.consent is :approved(_) and is_open,
    may_cancel: may_close and use.consent is :asked,
    may_take_down: may_close and use.consent.was_given(),
    may_move: may_close and standing is :cleared(_),
  }
}

pub data ShownRenewal {
  key id: Text,
  statement: ShownStatement,
  last_day: Date,  // the one that's proposed
  note: Text,
  marketer: Text,
  asked_at: Moment,
  standing: RenewalStanding,
  may_answer: Bool,
  may_cancel: Bool,
}

pub fn renewal(db: State, user: User, today: Date, found: Visible<Renewal>) -> ShownRenewal {
  proved require identical(db.renewal(found.id), some(found.row))
  claim if succeeds {
    result.id == found.id
      and (result.standing is :waiting) == book.is_renewal_waiting(db, found.id, today)
  }

  saved = found.row
  renewed = access.statement(db, user, saved.statement_id)
  standing = saved.standing(renewed.row.permission, today)
  ShownRenewal {
    id: found.id,
    statement: statement(db, user, today, renewed),
    last_day: saved.last_day,
    note: saved.note,
    marketer: account.name_of(db, saved.marketer_id),
    asked_at: saved.asked_at,
    standing,
    may_answer: found.is_about(user) and standing is :waiting,
    may_cancel: access.is_staff(user) and standing is :waiting,
  }
}
