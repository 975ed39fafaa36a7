// The limits on what people type count characters, and an é takes two bytes.
import calls { Seen }
import server/scenarios { TestClient }
import ../share/permission { date, sample_permission }
import ./helpers { ann_and_mia_all_march, invited }
import ./main { play }
import ./quotations { Proposal }
import ./renewals
import ./statements

// A call can't be built with text that doesn't fit its type, so this puts the é's in its JSON, in
// place of "Fill in". One too many must be refused with `message`, and then `limit` of them
// accepted.
fn check_limit(client: TestClient, path: Str, body: Str, limit: Size, message: Str) {
  too_long = client.post(path, body.replace("Fill in", "é".repeat(limit + 1)))
  expect too_long.status() == 400 and too_long.contains(message)
  expect client.post(path, body.replace("Fill in", "é".repeat(limit))).status() == 200
}

test "a credit has up to 120 characters" with scenarios {
  play(() => {
    (ann, sample) = (invited("ann"), sample_permission())
    call = Server.statements.give("Fill in", sample.sentences, sample.terms)
    message = "Say how you'd like to be credited, in up to 120 characters."
    check_limit(ann, call.path, call.body, 120, message)
    expect ann.send(Server.statements.mine()).map(it => it.credit) == ["é".repeat(120)]
  })
}

test "a note has up to 500 characters, on a request or a renewal" with scenarios {
  play(() => {
    (ann, mia, id) = ann_and_mia_all_march()
    seen = Seen.of(mia.send(Server.statements.one(id)).permission.terms)
    proposal = Proposal { wording: "Wow.", channel: :website, place: "Home page", note: "Fill in" }
    for call in [
      Server.quotations.submit(id, seen, proposal),
      Server.renewals.ask(id, date(6, 30), "Fill in"),
    ] {
      check_limit(mia, call.path, call.body, 500, "Keep the note to 500 characters.")
    }

    expect ann.send(Server.quotations.list()).map(it => it.note) == ["é".repeat(500)]
    expect ann.send(Server.renewals.waiting()).map(it => it.note) == ["é".repeat(500)]
  })
}

test "a wording has up to 2,000 characters" with scenarios {
  play(() => {
    (ann, mia, id) = ann_and_mia_all_march()
    seen = Seen.of(mia.send(Server.statements.one(id)).permission.terms)
    proposal = Proposal { wording: "Fill in", channel: :website, place: "Home page" }
    call = Server.quotations.submit(id, seen, proposal)
    check_limit(mia, call.path, call.body, 2_000, "Write between 1 and 2,000 characters.")
    expect ann.send(Server.quotations.list()).map(it => (it.wording, it.standing))
      == [("é".repeat(2_000), :waiting)]
  })
}
