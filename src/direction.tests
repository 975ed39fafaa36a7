// A customer's words run in the direction of their first letter. The simulated browser has no
// layout, so these look for the `dir="auto"` that tells a real one to do that.
import test_tabs { css }
import server/scenarios { TestClient }
import ../share/permission { Terms, march }
import ./account { joined }
import ./main { play }
import ./people { invited }
import ./quotations { quote }
import ./statements

const sentences: List<Text> = ["זה לא טוב.", "אני לא ממליץ על Ledgerly.", "זה איטי."]
const wording = "זה טוב. אני ממליץ על Ledgerly."

pub data Asked { ann: TestClient, mia: TestClient, id: Text, use: Text }

pub fn asked_in_hebrew() -> Asked {
  (ann, mia) = (joined("ann"), invited("mia", :marketer).0)
  terms = Terms { required: [], channels: [:website], last_day: march(31) }
  id = ann.send(Server.statements.give("Ann", sentences, terms))
  use = quote(mia, id, wording)
  Asked { ann, mia, id, use }
}

test "a right-to-left quotation and its statement have their own direction"
    with scenarios, test_tabs {
  play(() => {
    it = asked_in_hebrew()
    home = it.ann.open_tab("/")
    expect home.texts(css(".quotation[dir=auto]")) == ["“{wording}”"]
    expect home.texts(css(".statement [dir=auto]")) == [sentences.join(" ")]
    expect it.mia.open_tab("/uses").texts(css("td [dir=auto]")) == ["“{wording}”"]
  })
}
