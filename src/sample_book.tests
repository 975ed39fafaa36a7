// A book with a use in every standing, for the screens' tests and for screenshots.
import calls { Seen }
import time { Date }
import server/scenarios { TestClient, wait }
import ../share/permission { Channel, Terms, march }
import ../share/sentences { split }
import ./answers
import ./helpers { invited, quote }
import ./quotations { Proposal }
import ./statements { Credit }
import ./takedowns

pub data Book { mia: TestClient, maya: TestClient, mayas_statement: Text }

// This ends on March 4, two days after Priya's permission has ended.
pub fn sample_book() -> Book {
  mia = invited("Mia Lindqvist", :marketer)
  maya = invited("Maya Okafor")
  mayas_statement = quote_maya(mia, maya)
  quote_others(mia)
  wait(72h)
  Book { mia, maya, mayas_statement }
}

const saving = "Ledgerly cut our month-end close from nine days to three."
const caveat = "The first month was rough, and we needed a lot of help."
const praise = "I wouldn't go back to spreadsheets for anything."

fn quote_maya(mia: TestClient, maya: TestClient) -> Text {
  terms = Terms {
    required: [1],
    channels: [:website, :email, :sales],
    last_day: Date.of(2027, 12, 31) else never,
  }

  id = give(maya, "Maya Okafor, Head of Finance at Fernway", "{saving} {caveat} {praise}", terms)
  _ = quote(mia, id, "{saving} {caveat}", :website, "Customer stories page")
  replaced = quote(mia, id, saving, :events, "Booth wall at FinOps Live")
  maya.send(Server.answers.approve(replaced, Seen.of(terms)))
  maya.send(Server.answers.revoke(replaced))
  approved = quote(mia, id, saving, :events, "Booth wall at FinOps Live")
  maya.send(Server.answers.approve(approved, Seen.of(terms)))
  maya.send(Server.answers.decline(quote(mia, id, "Ledgerly changed my life!", :ads, "Search ads")))
  _ = mia.send(Server.quotations.submit(id, Seen.of(terms), Proposal {
    wording: "Ledgerly slashed our month-end close from nine days to three. {praise}",
    channel: :social,
    place: "Spring launch post",
    note: "We only have room for two lines. Would this be all right?",
  }))

  id
}

fn quote_others(mia: TestClient) {
  tomas = invited("Tomas Rivera")
  ending = give(
    tomas,
    "Tomás Rivera, Rivera & Sons Bakery",
    "I do the books on my phone while the bread proves. It isn't cheap. For us it paid for itself in one season.",
    until(20, [:website, :social, :print]),
  )
  _ = quote(
    mia,
    ending,
    "I do the books on my phone while the bread proves.",
    :print,
    "Small business brochure",
  )
  mia.send(
    Server.takedowns.cancel_request(quote(mia, ending, "It paid for itself.", :ads, "Radio spot"))
  )

  priya = invited("Priya Nair")
  ended = give(
    priya,
    "Priya N., accountant",
    "Support answers within the hour. They know their tax law.",
    until(2, [:website, :email]),
  )
  _ = quote(mia, ended, "Support answers within the hour.", :website, "Pricing page")
  _ = quote(mia, ended, "They know their tax law.", :press, "Funding announcement")

  jonas = invited("Jonas Weber")
  withdrawn = give(
    jonas,
    "Jonas Weber, CFO at Nordlicht",
    "Our auditors were impressed. So was the board.",
    until(31, [:email, :sales]),
  )
  _ = quote(mia, withdrawn, "Our auditors were impressed.", :sales, "Enterprise deck, slide 4")
  mia.send(
    Server.takedowns.mark_taken_down(
      quote(mia, withdrawn, "So was the board.", :email, "Welcome email")
    )
  )
  jonas.send(Server.statements.withdraw(withdrawn))
}

fn until(day: Int, channels: List<Channel>) -> Terms {
  Terms { required: [], channels, last_day: march(day) }
}

fn give(customer: TestClient, credit: Credit, text: Str, terms: Terms) -> Text {
  customer.send(Server.statements.give(credit, split(text), terms))
}
