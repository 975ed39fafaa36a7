// A customer gives a statement in two steps: first its words, and then its terms.
import editing { Draft }
import router
import time { Date }
import unicode
import widgets/toasts
import ../../share/permission { Channel, Terms, Wording }
import ../../src/statements { Credit }
import ./division { Division }
import ./layout { Shell }
import ./terms_fields { TermsFields }

data Written { sentences: List<Text>, credit: Credit }

// The terms as the customer left them to go back. `required` has the sentences themselves, since
// their positions may then change.
data Chosen {
  sentences: List<Text> = [],
  required: List<Text> = [],
  channels: List<Channel> = [],
  last_day: Date? = none,
}

// A sentence that had to stay in and has gone may have been reworded, so any new one takes its
// tick.
fn Chosen.required_in(self, sentences: [Text]) -> List<Int> {
  is_any_gone = @required.any(it => not sentences.has(it))
  var positions = List<Int>()
  for i, sentence in sentences {
    if @required.has(sentence) or (is_any_gone and not @sentences.has(sentence)) {
      positions.push(i)
    }
  }

  positions
}

view GiveScreen() at "/give" in Shell {
  live suggested = await Server.statements.suggestions()
  var written: Written? = none
  var chosen = Chosen {}

  <title>"Give a statement"</title>
  <div class="stack long-form">
    <hgroup>
      <h1>"Give a statement"</h1>
      <p>
        if @written is none { "Step 1 of 2: your words" } else { "Step 2 of 2: your terms" }
      </p>
    </hgroup>

    // The first step is only hidden, so that it's as they left it if they come back.
    <div hidden={@written is not none}>
      <WordsStep name={@suggested.credit} on.done={@written = value}/>
    </div>
    if @written is some(written) {
      <TermsStep
        written={written}
        chosen={@chosen}
        last_day={@chosen.last_day else @suggested.last_day}
        on.back={
          @chosen = value
          @written = none
        }
      />
    }
  </div>
}

view WordsStep(name: Str, on.done: Written) {
  var text = ""
  var division = Division()
  live sentences = @division.divide(@text)

  // These types make the form check its fields.
  fn finish(words: Wording, credit: Credit) {
    on.done(Written { sentences: @division.divide(words).map(it => it.text), credit })
  }

  // allow(unchecked-edit): The name is only a suggestion for a new statement.
  <form class="card" on.submit={finish(form)}>
    <div>
      <label>
        "What are you happy to be quoted on?"
        <textarea
          name="words"
          class="writing"
          dir="auto"
          value={edit @text}
          required
          autofocus
        ></textarea>
      </label>
    </div>
    if not @sentences.is_empty() {
      <p class="muted">
        "We read that as {@sentences.size.with_noun("sentence", "sentences")}. Nobody can cut into one without asking you."
        if @sentences.any(it => not it.doubts.is_empty()) {
          " Where a period may not end a sentence, we've kept both sides together."
        }
      </p>
      <ol class="list">
        for i, sentence in @sentences key i {
          <li>
            <div>
              <p class="words" dir="auto">{sentence.text}</p>
              if not sentence.doubts.is_empty() {
                <p class="row">
                  for doubt in sentence.doubts {
                    <button
                      type="button"
                      class="small"
                      on.click={@division.separate(@text, doubt.at)}
                    >
                      <span>
                        "Separate after "
                        <span dir="auto">"“{unicode.truncate_start(doubt.word, 10)}”"</span>
                      </span>
                    </button>
                  }
                </p>
              }
            </div>
            if i > 0 {
              <button
                type="button"
                class="ghost small"
                aria-label="Join sentence {i + 1} to the one above"
                on.click={@division.join(@text, sentence.start)}
              >
                "Join to above"
              </button>
            }
          </li>
        }
      </ol>
    }
    if @sentences.size < @division.without_joins().divide(@text).size {
      <p>
        <button type="button" class="link" on.click={@division = @division.without_joins()}>
          "Separate them again"
        </button>
      </p>
    }
    <div>
      <label>"How should we credit you?" <input name="credit" value={name} required/></label>
      <small class="muted">
        "Add your job or company if you like. The words and the credit can't be changed later."
      </small>
    </div>
    <footer><button class="primary">"Choose your terms"</button></footer>
  </form>
}

view TermsStep(written: Written, chosen: Chosen, last_day: Date, on.back: Chosen) {
  var draft = Draft<Terms>.blank().preset((edit terms) => {
    terms.required.set(chosen.required_in(written.sentences))
    terms.channels.set(chosen.channels)
    terms.last_day.set(last_day)
  })

  fn go_back() {
    on.back(Chosen {
      sentences: written.sentences,
      required: (@draft.required.value() else []).map(i => copy written.sentences[i]),
      channels: @draft.channels.value() else [],
      last_day: @draft.last_day.value(),
    })
  }

  <form
    class="card"
    edits={edit @draft}
    key={written.sentences.join("\n")}
    on.submit={
      _ = await Server.statements.give(written.credit, written.sentences, form)
      toasts.show("Thank you. Your statement has been saved.", kind: :success)
      router.push("/")
    }
  >
    <TermsFields sentences={written.sentences} terms={edit @draft}/>
    <footer>
      <button type="button" on.click={go_back()}>"Back"</button>
      <button class="primary">"Give permission"</button>
    </footer>
  </form>
}
