// The second step of giving a statement: its terms. This saves it.
import editing { Draft }
import router
import time { Date }
import widgets/toasts
import ../../share/permission { Channel, Terms }
import ../../src/statements
import ./terms_fields { TermsFields }
import ./words_step { Written }

// The terms as the customer left them to go back. `required` has the sentences themselves, since
// their positions may then change.
pub data Chosen {
  sentences: List<Text> = [],
  required: List<Text> = [],
  channels: List<Channel> = [],
  last_day: Date? = none,
}

// A sentence that had to stay in and has gone may have been reworded, so any new one takes its
// tick.
fn Chosen.required_in(self, sentences: [Text]) -> List<Int> {
  is_any_gone = @required.any(it => not sentences.has(it))
  var positions = List<Int>()
  for i, sentence in sentences {
    if @required.has(sentence) or (is_any_gone and not @sentences.has(sentence)) {
      positions.push(i)
    }
  }

  positions
}

pub view TermsStep(written: Written, chosen: Chosen, last_day: Date, on.back: Chosen) {
  var draft = Draft<Terms>.blank().preset((edit terms) => {
    terms.required.set(chosen.required_in(written.sentences))
    terms.channels.set(chosen.channels)
    terms.last_day.set(last_day)
  })

  fn go_back() {
    on.back(Chosen {
      sentences: written.sentences,
      required: (@draft.required.value() else []).map(i => copy written.sentences[i]),
      channels: @draft.channels.value() else [],
      last_day: @draft.last_day.value(),
    })
  }

  <form
    class="card"
    edits={edit @draft}
    key={written.sentences.join("\n")}
    on.submit={
      _ = await Server.statements.give(written.credit, written.sentences, form)
      toasts.show("Thank you. Your statement has been saved.", kind: :success)
      router.push("/")
    }
  >
    <TermsFields sentences={written.sentences} terms={edit @draft}/>
    <footer>
      <button type="button" on.click={go_back()}>"Back"</button>
      <button class="primary">"Give permission"</button>
    </footer>
  </form>
}
