// What the server saves, and the rules that it follows. Rows are held in memory, and each change is
// synced to a log on disk before the reply is sent.
import time
import server/members
import server/private_rows { Private }
import server/saved_state
import server/store
import ./records { Entry, Quotation, Renewal, Statement }
import ./roles { Role }
import ./rules

// A form shows the message that follows each `where`.
pub type UserName = Text
  where not it.is_blank() and it.char_count() <= 100, "Enter a name of up to 100 characters."

// Each private row's owner is the customer whose words it's about.
pub type State {
  pub names: store.Table<Text, UserName> = store.Table(),  // by user id
  pub statements: store.Table<Text, Private<Statement>, store.InMemory, StatementIndexes> =
    store.Table(),
  pub quotations: store.Table<Text, Private<Quotation>, store.InMemory, QuotationIndexes> =
    store.Table(),
  pub history: store.Table<(Text, Text), Private<Entry>> = store.Table(),  // by statement, then id
  pub renewals: store.Table<Text, Private<Renewal>, store.InMemory, RenewalIndexes> = store.Table(),
  pub answer_numbers: store.Table<Text, Int> = store.Table(),  // by the answered quotation's id
}

// Both of these are by the customer's id.
pub data StatementIndexes { customer: store.Index<Text>, not_withdrawn: store.Index<Text> }

pub StatementIndexes is store.Indexes<Text, Private<Statement>> {
  fn add_keys(edit self, _id: Text, row: Private<Statement>) {
    @customer.add(row.owner)
    if not row.read_for_index(@not_withdrawn).permission.is_withdrawn {
      @not_withdrawn.add(row.owner)
    }
  }
}

pub data QuotationIndexes { customer: store.Index<Text>, statement: store.Index<Text> }

pub QuotationIndexes is store.Indexes<Text, Private<Quotation>> {
  fn add_keys(edit self, _id: Text, row: Private<Quotation>) {
    @customer.add(row.owner)
    @statement.add(row.read_for_index(@statement).statement_id)
  }
}

// Both of these are by the statement's id. `unanswered` has those that are waiting or have lapsed.
pub data RenewalIndexes { statement: store.Index<Text>, unanswered: store.Index<Text> }

pub RenewalIndexes is store.Indexes<Text, Private<Renewal>> {
  fn add_keys(edit self, _id: Text, row: Private<Renewal>) {
    renewal = row.read_for_index(@statement)
    @statement.add(renewal.statement_id)
    if renewal.outcome is :unanswered { @unanswered.add(renewal.statement_id) }
  }
}

pub State is store.Tables

// These bound what a customer can add by themselves. On a full server, nobody could withdraw.
pub const max_statements = 100
pub const max_daily_changes = 20

pub fn State.statement_count(self, customer_id: Text) -> Int {
  @statements.count_by(it => it.customer, customer_id)
}

// Of two answers about one statement, the later has the higher number.
pub fn State.answer_number(self, quotation_id: Str) -> Int {
  @answer_numbers.get(quotation_id) else 0
}

pub spec fn State.has_statement(self, id: Str, customer_id: Str, statement: Statement) -> Bool {
  @statements.row(id) is some(saved)
    and saved.read(private_rows.read_as(customer_id)) is some(row)
    and identical(row, statement)
}

pub spec fn State.has_quotation(self, id: Str, customer_id: Str, quotation: Quotation) -> Bool {
  @quotations.row(id) is some(saved)
    and saved.read(private_rows.read_as(customer_id)) is some(row)
    and identical(row, quotation)
}

pub spec fn State.has_renewal(self, id: Str, customer_id: Str, renewal: Renewal) -> Bool {
  @renewals.row(id) is some(saved)
    and saved.read(private_rows.read_as(customer_id)) is some(row)
    and identical(row, renewal)
}

pub spec fn State.statement(self, id: Str) -> Statement? { opened(@statements.row(id)) }
pub spec fn State.quotation(self, id: Str) -> Quotation? { opened(@quotations.row(id)) }
pub spec fn State.renewal(self, id: Str) -> Renewal? { opened(@renewals.row(id)) }

// Each quotation is of a statement that exists, and belongs to that statement's customer.
pub spec fn State.is_valid(self) -> Bool {
  every id: Text {
    if @quotations.row(id) is some(stored)
        and stored.read(private_rows.read_as(stored.owner)) is some(quotation) {
      @statements.row(quotation.statement_id) is some(quoted) and quoted.owner == stored.owner
    }
  }
}

pub proof fn new_state_is_valid() { claim State {}.is_valid() }

spec fn opened<T>(row: Private<T>?) -> T? {
  stored = try row
  stored.read(private_rows.read_as(stored.owner))
}

pub const database = saved_state.Database<State>.new()

// Users sign in with an email address that they've shown is theirs. Their session is in a cookie.
pub const store_options: saved_state.Options = saved_state.Options {
  members: members.Options {
    token_transport: :cookie,
    names: :confirmed_emails,
    // So that an admin who leaves can be removed by another. Any admin can then demote or disable
    // the rest, so say that in your README.
    top_role: Role.admin.rank(),
  },
}

pub State is saved_state.Stored {
  keeps_members = true
  keeps_jobs = true
  staff_role = Role.marketer.rank()  // The lowest rank for an export that takes `Staff`.

  // This runs after every change, whichever mutation, job or sign-up made it. If a rule is broken,
  // nothing is saved. To add a rule, copy one of these, and test it in state.tests.
  fn rules(before: State, after: State, edit tx: saved_state.Tx) {
    // A new table won't compile until it's listed here. Give it a rule.
    State { names, statements: _, quotations: _, history, renewals: _, answer_numbers: _ } = after

    only_own_name = names.all_changes(before.names, (member_id, _, _) => member_id == tx.user_id)
    tx.guard_rule(
      "only staff can set someone else's name",
      only_own_name or tx.role >= Role.marketer.rank(),
    )

    are_own = rules.statements_are_own(before, after, tx.user_id)
    kept_authors = tx.keeps_rule("nobody can put words in a customer's mouth", are_own)
    proved require kept_authors

    kept_words = tx.keeps_rule(
      "a statement's words and credit never change",
      rules.words_are_fixed(before, after),
    )
    proved require kept_words

    are_own_terms = rules.terms_are_own(before, after, tx.user_id)
    kept_terms = tx.keeps_rule("only the customer can change their terms", are_own_terms)
    proved require kept_terms

    kept_revisions = tx.keeps_rule(
      "each change of terms notes the restrictions that it brings in",
      rules.revisions_follow_terms(before, after),
    )
    proved require kept_revisions

    kept_few = tx.keeps_rule(
      "a customer has only so many statements",
      rules.statements_are_few(before, after),
    )
    proved require kept_few

    // change_terms leaves this one to the rule, so the customer is shown its message.
    tx.guard_rule(
      "a statement's terms change only so often",
      rules.terms_change_seldom(before, after, time.date(tx.now)),
      message: "You've changed these terms 20 times today. Try tomorrow, or withdraw now.",
    )

    are_own_withdrawals = rules.withdrawals_are_own(before, after, tx)
    tx.guard_rule(
      "only the customer can withdraw, unless their account is disabled",
      are_own_withdrawals,
    )

    tx.guard_rule(
      "a disabled account's statements are all withdrawn",
      rules.disabled_accounts_are_withdrawn(after, tx),
    )

    kept_withdrawals =
      tx.keeps_rule("a withdrawal is final", rules.withdrawals_are_final(before, after))
    proved require kept_withdrawals

    is_by_staff = rules.quotations_are_by_staff(before, after, tx.user_id, tx.role)
    kept_submitters =
      tx.keeps_rule("only a marketer can submit, and in their own name", is_by_staff)
    proved require kept_submitters

    passes_fairly = rules.quotations_pass_or_ask(before, after, time.date(tx.now))
    kept_passing =
      tx.keeps_rule("a quotation fits one permission, or the customer is asked", passes_fairly)
    proved require kept_passing

    asks_only_if_needed = rules.fitting_quotations_pass(before, after, time.date(tx.now))
    kept_fitting =
      tx.keeps_rule("a quotation that fits passes at once, unless a no stands", asks_only_if_needed)
    proved require kept_fitting

    kept_refusals = tx.keeps_rule(
      "nothing passes over the customer's no",
      rules.uses_with_a_no_are_asked(before, after),
    )
    proved require kept_refusals

    kept_notes = tx.keeps_rule(
      "a quotation that passes has no note",
      rules.notes_go_with_requests(before, after),
    )
    proved require kept_notes

    kept_quotations =
      tx.keeps_rule("a quotation never changes", rules.quotations_are_fixed(before, after))
    proved require kept_quotations

    are_own_answers = rules.answers_are_own(before, after, tx.user_id)
    kept_answers = tx.keeps_rule("only the quoted customer can answer", are_own_answers)
    proved require kept_answers

    are_in_turn = rules.answers_are_in_turn(before, after, time.date(tx.now))
    kept_turns = tx.keeps_rule("a request is answered once, under the terms in force", are_in_turn)
    proved require kept_turns

    kept_order = tx.keeps_rule(
      "each answer is numbered after the earlier ones",
      rules.answers_are_numbered(before, after),
    )
    proved require kept_order

    kept_closers = tx.keeps_rule(
      "only a marketer can close a use",
      rules.closing_is_by_staff(before, after, tx.role),
    )
    proved require kept_closers

    kept_closed = tx.keeps_rule("closing a use is final", rules.closing_is_final(before, after))
    proved require kept_closed

    // `tx.new_id` promises this, but has no claim that a proof could use.
    tx.guard_rule(
      "quotations' ids are in the order of submission",
      rules.ids_are_in_order(before, after),
    )

    kept_requests = tx.keeps_rule(
      "a use isn't submitted while a request for it waits",
      rules.requests_are_not_overtaken(before, after),
    )
    proved require kept_requests

    kept_replaced =
      tx.keeps_rule("a replaced quotation stays as it is", rules.replacing_is_final(before, after))
    proved require kept_replaced

    are_by_staff = rules.renewals_are_asked_by_staff(before, after, tx.user_id, tx.role)
    kept_askers =
      tx.keeps_rule("only a marketer can ask for a renewal, and in their own name", are_by_staff)
    proved require kept_askers

    kept_renewals = tx.keeps_rule(
      "a request for a renewal never changes",
      rules.renewals_are_fixed(before, after),
    )
    proved require kept_renewals

    are_settled =
      rules.renewals_are_settled_once(before, after, tx.user_id, tx.role, time.date(tx.now))
    kept_outcomes = tx.keeps_rule(
      "a waiting renewal is answered by its customer or canceled by a marketer, once",
      are_settled,
    )
    proved require kept_outcomes

    kept_days = tx.keeps_rule(
      "an approval's day only moves later, to the day of a renewal that's being accepted",
      rules.approvals_last_as_given(before, after),
    )
    proved require kept_days

    kept_history =
      tx.keeps_rule("history never changes", history.all_old_rows(before.history, _ => false))
    proved require kept_history

    kept_records =
      tx.keeps_rule("every change adds to the history", rules.changes_are_recorded(before, after))
    proved require kept_records
  }

  // A start also tests these on the rows that an earlier release saved.
  fn invariants(before: State, after: State, edit checks: saved_state.Checks) {
    keep_owners = rules.statements_keep_their_owners(before, after)
    checks.guard_rule("a statement stays its customer's", keep_owners)
    share_owners = rules.quotations_have_their_statements_owners(before, after)
    checks.guard_rule("a quotation belongs to its statement's customer", share_owners)

    // `have_passed` means that both of those held, but the search doesn't find that at a start.
    proved require if before.is_valid() and checks.have_passed() and keep_owners and share_owners {
      after.is_valid()
    }
  }
}
