// A customer gives a statement in two steps: first its words, and then its terms.
import editing { Draft }
import router
import time { Date }
import widgets/toasts
import ../../share/permission { Terms, Wording }
import ../../share/sentences { split }
import ../../src/statements { Credit }
import ./layout { Shell }
import ./terms_fields { TermsFields }

data Written { sentences: List<Text>, credit: Credit }

view GiveScreen() at "/give" in Shell {
  live suggested = await Server.statements.suggestions()
  var written: Written? = none

  <title>"Give a statement"</title>
  <div class="stack long-form">
    <hgroup>
      <h1>"Give a statement"</h1>
      <p>
        if @written is none { "Step 1 of 2: your words" } else { "Step 2 of 2: your terms" }
      </p>
    </hgroup>

    // The first step is only hidden, so that it's as they left it if they come back.
    <div hidden={@written is not none}>
      <WordsStep name={@suggested.credit} on.done={@written = value}/>
    </div>
    if @written is some(written) {
      <TermsStep written={written} last_day={@suggested.last_day} on.back={@written = none}/>
    }
  </div>
}

view WordsStep(name: Str, on.done: Written) {
  var text = ""
  var joined: List<Text> = []
  live sentences = rejoin(split(@text), @joined)

  // These types make the form check its fields.
  fn finish(words: Wording, credit: Credit) {
    on.done(Written { sentences: rejoin(split(words), @joined), credit })
  }

  // allow(unchecked-edit): The name is only a suggestion for a new statement.
  <form class="card" on.submit={finish(form)}>
    <div>
      <label>
        "What are you happy to be quoted on?"
        <textarea name="words" class="writing" value={edit @text} required autofocus></textarea>
      </label>
    </div>
    if not @sentences.is_empty() {
      <p class="muted">
        "We read that as {@sentences.size.with_noun("sentence", "sentences")}. Nobody can cut into one without asking you."
      </p>
      <ol class="list">
        for i, sentence in @sentences key i {
          <li>
            <p class="words">{sentence}</p>
            if i > 0 and split(sentence).first() is some(start) {
              <button
                type="button"
                class="ghost small"
                aria-label="Join sentence {i + 1} to the one above"
                on.click={@joined.push(start)}
              >
                "Join to above"
              </button>
            }
          </li>
        }
      </ol>
    }
    if @sentences.size < split(@text).size {
      <p>
        <button type="button" class="link" on.click={@joined.clear()}>"Separate them again"</button>
      </p>
    }
    <div>
      <label>"How should we credit you?" <input name="credit" value={name} required/></label>
      <small class="muted">
        "Add your job or company if you like. The words and the credit can't be changed later."
      </small>
    </div>
    <footer><button class="primary">"Choose your terms"</button></footer>
  </form>
}

// Adds each sentence that's in `joined` to the one before it.
fn rejoin(sentences: [Text], joined: [Text]) -> List<Text> {
  var whole = List<Text>()
  for i, sentence in sentences {
    if i > 0 and joined.has(sentence) {
      whole[whole.size - 1] += " {sentence}"
    } else {
      whole.push(sentence)
    }
  }

  whole
}

view TermsStep(written: Written, last_day: Date, on.back) {
  var draft = Draft<Terms>.blank().preset((edit terms) => terms.last_day.set(last_day))

  <form
    class="card"
    edits={edit @draft}
    key={written.sentences.join("\n")}
    on.submit={
      _ = await Server.statements.give(written.credit, written.sentences, form)
      toasts.show("Thank you. Your statement has been saved.", kind: :success)
      router.push("/")
    }
  >
    <TermsFields sentences={written.sentences} terms={edit @draft}/>
    <footer>
      <button type="button" on.click={on.back()}>"Back"</button>
      <button class="primary">"Give permission"</button>
    </footer>
  </form>
}
