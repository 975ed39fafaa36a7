// Proves that naming someone else's statement, quotation or renewal tells a customer nothing, not
// even that it exists. Nothing calls this code.
import calls { CallError, Edit, Seen }
import time { Date }
import server/backend { Now, Tx, User }
import ../share/permission { Terms }
import ./answers
import ./history
import ./moves
import ./quotations { Proposal }
import ./records { Note, Place }
import ./refusals
import ./renewal_answers
import ./renewals
import ./roles { Role }
import ./state { State }
import ./statements
import ./takedowns

// Between them, these have every export that takes such an id. Add a case for each new one.
pub type StatementCall =
  | show
  | list_uses
  | list_refusals
  | list_history
  | change_terms(Edit<Terms>)
  | withdraw
  | quote(Seen<Terms>, Proposal)
  | ask_to_renew(Date, Note)

pub type QuotationCall =
  | show
  | approve(Seen<Terms>)
  | decline
  | revoke
  | take_down
  | cancel
  | move_to(Place)

pub type RenewalCall = show | list_uses | accept(Seen<Int>, Date, Set<Text>) | decline | cancel

// The call is refused, just as it would be if the book were empty.
pub fn hides_statement(
  edit db: State,
  user: User,
  now: Now,
  edit tx: Tx,
  id: Text,
  call: StatementCall,
) -> ProofOnly<Bool> fails nothing {
  claim result

  if user.role >= Role.marketer.rank() or db.statements.get(id)?.owner == user.id {
    return proof_only(true)
  }

  var empty = State {}
  error = statement_call_error(edit db, user, now, edit tx, id, call)

  // allow(lost-edit): only the error matters.
  if_empty = statement_call_error(edit empty, user, now, edit tx, id, call)
  proof_only(error is not none and identical(error, if_empty))
}

pub fn hides_quotation(
  edit db: State,
  user: User,
  now: Now,
  edit tx: Tx,
  id: Text,
  call: QuotationCall,
) -> ProofOnly<Bool> fails nothing {
  claim result

  if user.role >= Role.marketer.rank() or db.quotations.get(id)?.owner == user.id {
    return proof_only(true)
  }

  var empty = State {}
  error = quotation_call_error(edit db, user, now, edit tx, id, call)

  // allow(lost-edit): only the error matters.
  if_empty = quotation_call_error(edit empty, user, now, edit tx, id, call)
  proof_only(error is not none and identical(error, if_empty))
}

pub fn hides_renewal(
  edit db: State,
  user: User,
  now: Now,
  edit tx: Tx,
  id: Text,
  call: RenewalCall,
) -> ProofOnly<Bool> fails nothing {
  claim result

  if user.role >= Role.marketer.rank() or db.renewals.get(id)?.owner == user.id {
    return proof_only(true)
  }

  var empty = State {}
  error = renewal_call_error(edit db, user, now, edit tx, id, call)

  // allow(lost-edit): only the error matters.
  if_empty = renewal_call_error(edit empty, user, now, edit tx, id, call)
  proof_only(error is not none and identical(error, if_empty))
}

// These three return none unless the call is refused.
fn statement_call_error(
  edit db: State,
  user: User,
  now: Now,
  edit tx: Tx,
  id: Text,
  call: StatementCall,
) -> CallError? {
  match call {
    :show => _ = statements.one(user, now, db, id)
    :list_uses => _ = quotations.of_statement(user, now, db, id)
    :list_refusals => _ = refusals.of_statement(user, db, id)
    :list_history => _ = history.of_statement(user, db, id)
    :change_terms(change) => _ = statements.change_terms(user, edit db, edit tx, id, change)
    :withdraw => statements.withdraw(user, edit db, edit tx, id)
    :quote(seen, proposal) => _ = quotations.submit(user, edit db, edit tx, id, seen, proposal)
    :ask_to_renew(last_day, note) => _ = renewals.ask(user, edit db, edit tx, id, last_day, note)
  } catch failure {
    if failure is CallError(error) { return error }
  }

  none
}

fn quotation_call_error(
  edit db: State,
  user: User,
  now: Now,
  edit tx: Tx,
  id: Text,
  call: QuotationCall,
) -> CallError? {
  match call {
    :show => _ = quotations.one(user, now, db, id)
    :approve(seen) => answers.approve(user, edit db, edit tx, id, seen)
    :decline => answers.decline(user, edit db, edit tx, id)
    :revoke => answers.revoke(user, edit db, edit tx, id)
    :take_down => takedowns.mark_taken_down(user, edit db, edit tx, id)
    :cancel => takedowns.cancel_request(user, edit db, edit tx, id)
    :move_to(place) => _ = moves.move_to(user, edit db, edit tx, id, place)
  } catch failure {
    if failure is CallError(error) { return error }
  }

  none
}

fn renewal_call_error(
  edit db: State,
  user: User,
  now: Now,
  edit tx: Tx,
  id: Text,
  call: RenewalCall,
) -> CallError? {
  match call {
    :show => _ = renewals.one(user, now, db, id)
    :list_uses => _ = renewal_answers.uses(user, now, db, id)
    :accept(seen, last_day, ticked) =>
      renewal_answers.accept(user, edit db, edit tx, id, seen, last_day, ticked)
    :decline => renewal_answers.decline(user, edit db, edit tx, id)
    :cancel => renewals.cancel(user, edit db, edit tx, id)
  } catch failure {
    if failure is CallError(error) { return error }
  }

  none
}
