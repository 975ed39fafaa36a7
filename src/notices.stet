// The mail that tells someone that there's something for them to do. It holds only a link, so that
// nobody's words are copied to a mailbox that a withdrawal can't reach.
import error
import json { Json }
import smtp
import time { Date }
import server/backend { Tx }
import server/jobs
import server/mail
import server/members { Member }
import server/private_rows
import ../share/renewal { is_warning_due }
import ./access { Visible }
import ./book
import ./mail_settings
import ./roles { Role }
import ./standings
import ./state { database, State }

// A request and an answer have their quotation's id, and those about a renewal have its id.
pub type Topic =
  | request(Text)
  | answer(Text)
  | takedowns
  | ending_soon
  | renewal_asked(Text)
  | renewal_accepted(Text)
  | renewal_declined(Text)

pub Topic is Json

data Notice { user_id: Text, topic: Topic }
Notice is Json { is_saved = true }

data Notices {}

Notices is jobs.Queue {
  name = "notices"
  Value = Notice
}

pub fn tell(edit tx: Tx, user_id: Str, topic: Topic) {
  Notices {}.add(edit tx, user_id, Notice { user_id, topic })
}

pub fn tell_staff_to_take_down(edit tx: Tx) { tell_staff(edit tx, :takedowns) }
fn warn_staff(edit tx: Tx) { tell_staff(edit tx, :ending_soon) }

// The whole team is told, since a use's own marketer may have left.
fn tell_staff(edit tx: Tx, topic: Topic) {
  staff = tx.members.list().items.filter(member => member.role >= Role.marketer.rank())
  for member in staff { tell(edit tx, member.id, topic) }
}

pub fn add_jobs(edit router: backend.Router) {
  router.background(() => Notices {}.run_calls(database, :one_peer, send))
  router.background(() => jobs.every(database, "takedown reminder", 24h, remind))
}

// This runs at midnight UTC, which is when permissions end.
fn remind(edit db: State, edit tx: Tx) {
  // The team is reminded exactly when the takedown list has something on it.
  claim if db.is_valid() {
    (tell_staff_to_take_down called)
      == any id: Text { book.must_come_down(db, id, time.date(tx.now)) }
  }

  // It's warned exactly when a cleared use has 30 days left, or 7.
  claim if db.is_valid() {
    (warn_staff called) == any id: Text { book.needs_warning(db, id, time.date(tx.now)) }
  }

  needs = needs_on(db, time.date(tx.now))
  if needs.reminder { tell_staff_to_take_down(edit tx) }
  if needs.warning { warn_staff(edit tx) }
}

pub data Needs { reminder: Bool, warning: Bool }

pub fn needs_on(db: State, today: Date) -> Needs {
  claim if db.is_valid() {
    result.reminder == any id: Text { book.must_come_down(db, id, today) }
  }

  claim if db.is_valid() {
    result.warning == any id: Text { book.needs_warning(db, id, today) }
  }

  quotations = db.quotations.all().reversed().keys().map(id => {
    stored = db.quotations.get(id) else never
    row = stored.read(private_rows.read_as(stored.owner)) else never
    Visible { id, customer_id: stored.owner, row: copy row }
  })

  overrides = standings.overrides_among(db, quotations)
  prove every id: Text {
    if db.quotation(id) is not none { access.has_id(quotations, id) }
  }

  var needs = Needs { reminder: false, warning: false }
  for done, it in quotations {
    invariant if db.is_valid() {
      needs.reminder == any i in 0..done { book.must_come_down(db, quotations[i].id, today) }
    }

    invariant if db.is_valid() {
      needs.warning == any i in 0..done { book.needs_warning(db, quotations[i].id, today) }
    }

    prove identical(db.quotation(it.id), some(it.row))
    quoted = db.statements.get(it.row.statement_id) else continue
    permission = (quoted.read(private_rows.read_as(it.customer_id)) else continue).permission
    standing = it.row.use.standing(overrides.of(it.id), permission, today)
    prove if db.is_valid() { book.agrees_with(db, it.id, today, standing) }
    prove if standing is :cleared(last_day) { book.last_day(db, it.id) == last_day }
    if standing is :must_come_down(_) { needs.reminder = true }
    if is_warning_due(standing, today) { needs.warning = true }
  }

  needs
}

fn send(job: jobs.Job<Notice>) {
  member = database.members().get(job.value.user_id) else return
  if member.disabled or member.invited { return }

  // A marketer may since have become a customer, who mustn't learn of another's doings.
  if job.value.topic.is_for_staff() and member.role < Role.marketer.rank() { return }
  send_to(member, job.value.topic, job.idempotency_key)
}

pub fn send_to(member: Member, topic: Topic, key: Str) {
  // A customer is only ever mailed a question. All other mail tells of what some customer has done.
  proved require member.role >= Role.marketer.rank() or topic is :request(_) | :renewal_asked(_)

  address =
    smtp.Address.parse_international(member.name) else fail jobs.give_up(error.other("bad address"))

  mailer = mail_settings.mailer()
  message = smtp.Mail {
    sender: smtp.Mailbox { name: "Verbatim", address: mailer.sender },
    to: [smtp.Mailbox { name: "", address }],
    subject: topic.subject(),
    text: "{topic.explanation()}\n\n{topic.link(mail_settings.site_url())}\n",
  }

  with mail.Transport = mailer.relay { jobs.require_sent(mail.try_send(key, message)) }
}

table Topic.is_for_staff(self) -> Bool {
  :request(_) or :renewal_asked(_) => false
  else                             => true
}

table Topic.subject(self) -> Literal {
  :request(_)          => "May we quote you like this?"
  :answer(_)           => "A customer has answered your request"
  :takedowns           => "Quotations must come down"
  :ending_soon         => "Quotations are ending soon"
  :renewal_asked(_)    => "May we quote you for longer?"
  :renewal_accepted(_) => "A customer has accepted your renewal"
  :renewal_declined(_) => "A customer has declined your renewal"
}

table Topic.explanation(self) -> Literal {
  :request(_)          => "We'd like to quote you in a way that you haven't agreed to. You can say yes or no here:"
  :answer(_)           => "See whether you may use the quotation:"
  :takedowns           => "Some uses have lost their permission. Take them down, and mark them off here:"
  :ending_soon         => "Some uses will soon lose their permission. See which, and ask for longer, here:"
  :renewal_asked(_)    => "We'd like to go on quoting you. You can say yes or no here:"
  :renewal_accepted(_) => "See the day that they chose:"
  :renewal_declined(_) => "Every use keeps the last day that it had. See the request here:"
}

fn Topic.link(self, site_url: Href) -> Href {
  match self {
    :request(id) | :answer(id) => "{site_url}/uses/{id}"
    :takedowns => "{site_url}/takedowns"
    :ending_soon => "{site_url}/ending"
    :renewal_asked(id) | :renewal_accepted(id) | :renewal_declined(id) => "{site_url}/renewals/{id}"
  }
}
