import calls { Seen }
import server/scenarios { TestClient, wait }
import ../share/permission { march }
import ./answers
import ./main { play }
import ./notices { mailed }
import ./quotations { ann_and_mia, quote, standing_of }
import ./statements { set_terms }
import ./takedowns { to_take_down }

pub const reworded = "I really love it. It's slow."

// Approves from a screen that shows the current terms.
pub fn approve(customer: TestClient, id: Str) {
  terms = customer.send(Server.quotations.one(id)).statement.permission.terms
  customer.send(Server.answers.approve(id, Seen.of(terms)))
}

// Returns a quotation whose approval has run out. It's then March 11, and Ann has renewed her
// permission through the 31st.
pub fn run_out(ann: TestClient, mia: TestClient, statement_id: Str) -> Text {
  id = quote(mia, statement_id, reworded)
  approve(ann, id)
  wait(24h * 10)
  set_terms(ann, statement_id, terms => { terms.last_day = march(31) })
  id
}

test "a use that the customer has allowed again no longer has to come down" with scenarios {
  play(() => {
    (ann, mia, id) = ann_and_mia()
    first = run_out(ann, mia, id)
    second = quote(mia, id, reworded)
    expect to_take_down(mia) == [first]

    approve(ann, second)
    expect standing_of(mia, second) == :cleared(march(31))
    expect to_take_down(mia).is_empty()
    expect mailed(() => wait(24h)).is_empty()
  })
}
