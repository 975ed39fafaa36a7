// The mail that tells someone that there's something for them to do. It holds only a link, so that
// nobody's words are copied to a mailbox that a withdrawal can't reach.
import error
import json { Json }
import smtp
import time { Date }
import server/backend { Tx }
import server/jobs
import server/mail
import server/private_rows
import ./access { Visible }
import ./book
import ./mail_settings
import ./refusals
import ./replacements
import ./roles { Role }
import ./state { database, State }

// A request and an answer have their quotation's id.
pub type Topic = request(Text) | answer(Text) | takedowns
pub Topic is Json

data Notice { user_id: Text, topic: Topic }
Notice is Json { is_saved = true }

data Notices {}

Notices is jobs.Queue {
  name = "notices"
  Value = Notice
}

pub fn tell(edit tx: Tx, user_id: Str, topic: Topic) {
  Notices {}.add(edit tx, user_id, Notice { user_id, topic })
}

// The whole team is told, since a use's own marketer may have left.
pub fn tell_staff_to_take_down(edit tx: Tx) {
  staff = tx.members.list().items.filter(member => member.role >= Role.marketer.rank())
  for member in staff { tell(edit tx, member.id, :takedowns) }
}

pub fn add_jobs(edit router: backend.Router) {
  router.background(() => Notices {}.run_calls(database, :one_peer, send))
  router.background(() => jobs.every(database, "takedown reminder", 24h, remind))
}

// This runs at midnight UTC, which is when permissions end.
fn remind(edit db: State, edit tx: Tx) {
  // The team is reminded exactly when the takedown list has something on it.
  claim if db.is_valid() {
    (tell_staff_to_take_down called)
      == any id: Text { book.must_come_down(db, id, time.date(tx.now)) }
  }

  if has_takedowns(db, time.date(tx.now)) { tell_staff_to_take_down(edit tx) }
}

pub fn has_takedowns(db: State, today: Date) -> Bool {
  claim if db.is_valid() {
    result == any id: Text { book.must_come_down(db, id, today) }
  }

  quotations = db.quotations.all().reversed().keys().map(id => {
    stored = db.quotations.get(id) else never
    row = stored.read(private_rows.read_as(stored.owner)) else never
    Visible { id, customer_id: stored.owner, row: copy row }
  })

  (replaced_by, refused) = (replacements.among(db, quotations), refusals.among(db, quotations))
  quotations.any(it => {
    db.statements.get(it.row.statement_id) is some(quoted)
      and quoted.read(private_rows.read_as(it.customer_id)) is some(statement)
      and it.row.use.standing(
        replaced_by.get(it.id),
        refused.has(it.id),
        statement.permission,
        today,
      ) is :must_come_down(_)
  })
}

fn send(job: jobs.Job<Notice>) {
  member = database.members().get(job.value.user_id) else return
  if member.disabled or member.invited { return }
  address =
    smtp.Address.parse_international(member.name) else fail jobs.give_up(error.other("bad address"))

  (mailer, topic) = (mail_settings.mailer(), job.value.topic)
  message = smtp.Mail {
    sender: smtp.Mailbox { name: "Verbatim", address: mailer.sender },
    to: [smtp.Mailbox { name: "", address }],
    subject: topic.subject(),
    text: "{topic.explanation()}\n\n{topic.link(mail_settings.site_url())}\n",
  }

  with mail.Transport = mailer.relay {
    jobs.require_sent(mail.try_send(job.idempotency_key, message))
  }
}

table Topic.subject(self) -> Literal {
  :request(_) => "May we quote you like this?"
  :answer(_)  => "A customer has answered your request"
  :takedowns  => "Quotations must come down"
}

table Topic.explanation(self) -> Literal {
  :request(_) => "We'd like to quote you in a way that you haven't agreed to. You can say yes or no here:"
  :answer(_)  => "See whether you may use the quotation:"
  :takedowns  => "Some uses have lost their permission. Take them down, and mark them off here:"
}

fn Topic.link(self, site_url: Href) -> Href {
  match self {
    :request(id) | :answer(id) => "{site_url}/uses/{id}"
    :takedowns => "{site_url}/takedowns"
  }
}
