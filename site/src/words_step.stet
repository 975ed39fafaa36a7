// The first step of giving a statement: its words, where its sentences end, and its credit.
import unicode
import ../../share/permission { Wording }
import ../../src/statements { Credit }
import ./division { Division }

pub data Written { sentences: List<Text>, credit: Credit }

pub view WordsStep(name: Str, on.done: Written) {
  var text = ""
  var division = Division()
  live sentences = @division.divide(@text)

  // These types make the form check its fields.
  fn finish(words: Wording, credit: Credit) {
    on.done(Written { sentences: @division.divide(words).map(it => it.text), credit })
  }

  // allow(unchecked-edit): The name is only a suggestion for a new statement.
  <form class="card" on.submit={finish(form)}>
    <div>
      <label>
        "What are you happy to be quoted on?"
        <textarea
          name="words"
          class="writing"
          dir="auto"
          value={edit @text}
          required
          autofocus
        ></textarea>
      </label>
    </div>
    if not @sentences.is_empty() {
      <p class="muted">
        "We read that as {@sentences.size.with_noun("sentence", "sentences")}. Nobody can cut into one without asking you."
        if @sentences.any(it => not it.doubts.is_empty()) {
          " Where a period may not end a sentence, we've kept both sides together."
        }
      </p>
      <ol class="list">
        for i, sentence in @sentences key i {
          <li>
            <div>
              <p class="words" dir="auto">{sentence.text}</p>
              if not sentence.doubts.is_empty() {
                <p class="row">
                  for doubt in sentence.doubts {
                    <button
                      type="button"
                      class="small"
                      on.click={@division.separate(@text, doubt.at)}
                    >
                      <span>
                        "Separate after "
                        <span dir="auto">"“{unicode.truncate_start(doubt.word, 10)}”"</span>
                      </span>
                    </button>
                  }
                </p>
              }
            </div>
            if i > 0 {
              <button
                type="button"
                class="ghost small"
                aria-label="Join sentence {i + 1} to the one above"
                on.click={@division.join(@text, sentence.start)}
              >
                "Join to above"
              </button>
            }
          </li>
        }
      </ol>
    }
    if @sentences.size < @division.without_joins().divide(@text).size {
      <p>
        <button type="button" class="link" on.click={@division = @division.without_joins()}>
          "Separate them again"
        </button>
      </p>
    }
    <div>
      <label>"How should we credit you?" <input name="credit" value={name} required/></label>
      <small class="muted">
        "Add your job or company if you like. The words and the credit can't be changed later."
      </small>
    </div>
    <footer><button class="primary">"Choose your terms"</button></footer>
  </form>
}
