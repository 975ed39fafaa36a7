// A customer's words run in the direction of their first letter. The simulated browser has no
// layout, so these look for the `dir="auto"` that tells a real one to do that.
import test_tabs { BrowserTab, css }
import unicode
import server/scenarios
import ../share/permission { Terms, march }
import ./helpers { Quoted, invited, quote, set_terms }
import ./main { play }
import ./renewals
import ./statements

const sentences: List<Text> = ["זה לא טוב.", "אני לא ממליץ על Ledgerly.", "זה איטי."]
const wording = "זה טוב. אני ממליץ על Ledgerly."

fn quoted_in_hebrew() -> Quoted {
  (ann, mia) = (invited("ann"), invited("mia", :marketer))
  terms = Terms { required: [], channels: [:website], last_day: march(31) }
  statement_id = ann.send(Server.statements.give("Ann", sentences, terms))
  var it = Quoted { ann, mia, statement_id }
  it.add(wording, :website, "Home page")
  it
}

test "a right-to-left quotation and its statement have their own direction"
    with scenarios, test_tabs {
  play(() => {
    it = quoted_in_hebrew()
    home = it.ann.open_tab("/")
    expect home.texts(css(".quotation[dir=auto]")) == ["“{wording}”"]
    expect home.texts(css(".statement [dir=auto]")) == [sentences.join(" ")]
    expect it.mia.open_tab("/uses").texts(css("td [dir=auto]")) == ["“{wording}”"]
  })
}

fn hebrew_in(texts: [Text]) -> Text {
  unicode.split_where(texts.join(""), c => c is not 'א'..='ת').join("")
}

// Only the customer's words are in Hebrew, and "Ledgerly" is their only word that isn't.
fn check_directions(tab: BrowserTab) {
  own = tab.texts(css("[dir=auto]"))
  expect not hebrew_in(own).is_empty() and hebrew_in(own) == hebrew_in(tab.texts(css("body")))
  for text in own {
    expect not text.replace("Ledgerly", "").bytes.any(c => c is 'a'..='z' | 'A'..='Z')
  }

  expect tab.count(css("textarea:not([name=note]):not([dir=auto])")) == 0
}

test "on every screen, a customer's words have their own direction, and nothing else shares it"
    with scenarios, test_tabs {
  set_time_limit(2m)
  play(() => {
    it = quoted_in_hebrew()
    (ann, mia, id, use) = (it.ann, it.mia, it.statement_id, it.at("Home page"))
    _ = quote(mia, id, sentences[0], place: "To come down")
    _ = quote(mia, id, sentences.join(" "), place: "Ending soon")
    set_terms(ann, id, terms => { terms.required = [1, 2] })
    renewal = mia.send(Server.renewals.ask(id, march(31).plus_days(9) else never, ""))

    for_both: List<Text> = ["/", "/statements/{id}", "/uses/{use}", "/renewals/{renewal}"]
    for path in for_both + ["/statements/{id}/terms"] { check_directions(ann.open_tab(path)) }
    for path in for_both
        + ["/statements", "/statements/{id}/renew", "/uses", "/takedowns", "/ending"] {
      check_directions(mia.open_tab(path))
    }

    quoting = mia.open_tab("/statements/{id}/quote")
    quoting.type("Quotation", wording)
    check_directions(quoting)

    giving = ann.open_tab("/give")
    giving.type("What are you happy to be quoted on?", "התחלנו ב-5. {wording}")
    check_directions(giving)
    giving.click("Choose your terms")
    check_directions(giving)
  })
}
