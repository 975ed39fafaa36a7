// A customer gives a statement in two steps: first its words, and then its terms.
import diff
import editing { Draft }
import router
import time { Date }
import unicode
import widgets/toasts
import ../../share/permission { Channel, Terms, Wording }
import ../../share/sentences { has_doubtful_end, split, tidy }
import ../../src/statements { Credit }
import ./layout { Shell }
import ./terms_fields { TermsFields }

data Written { sentences: List<Text>, credit: Credit }

// The terms as the customer left them to go back. `required` has the sentences themselves, since
// their positions may then change.
data Chosen {
  sentences: List<Text> = [],
  required: List<Text> = [],
  channels: List<Channel> = [],
  last_day: Date? = none,
}

// A sentence that had to stay in and has gone may have been reworded, so any new one takes its
// tick.
fn Chosen.required_in(self, sentences: [Text]) -> List<Int> {
  is_any_gone = @required.any(it => not sentences.has(it))
  var positions = List<Int>()
  for i, sentence in sentences {
    if @required.has(sentence) or (is_any_gone and not @sentences.has(sentence)) {
      positions.push(i)
    }
  }

  positions
}

view GiveScreen() at "/give" in Shell {
  live suggested = await Server.statements.suggestions()
  var written: Written? = none
  var chosen = Chosen {}

  <title>"Give a statement"</title>
  <div class="stack long-form">
    <hgroup>
      <h1>"Give a statement"</h1>
      <p>
        if @written is none { "Step 1 of 2: your words" } else { "Step 2 of 2: your terms" }
      </p>
    </hgroup>

    // The first step is only hidden, so that it's as they left it if they come back.
    <div hidden={@written is not none}>
      <WordsStep name={@suggested.credit} on.done={@written = value}/>
    </div>
    if @written is some(written) {
      <TermsStep
        written={written}
        chosen={@chosen}
        last_day={@chosen.last_day else @suggested.last_day}
        on.back={
          @chosen = value
          @written = none
        }
      />
    }
  </div>
}

view WordsStep(name: Str, on.done: Written) {
  var text = ""
  var joined: List<Gap> = []
  var separated: List<Gap> = []
  live sentences = divide(@text, @joined, @separated)

  // These types make the form check its fields.
  fn finish(words: Wording, credit: Credit) {
    on.done(Written { sentences: divide(words, @joined, @separated).map(it => it.text), credit })
  }

  fn separate(at: Int) {
    words = words_in(@text)
    @joined.retain(gap => not gap.positions_in(words).has(at))
    @separated.push(Gap { words, at })
  }

  // allow(unchecked-edit): The name is only a suggestion for a new statement.
  <form class="card" on.submit={finish(form)}>
    <div>
      <label>
        "What are you happy to be quoted on?"
        <textarea
          name="words"
          class="writing"
          dir="auto"
          value={edit @text}
          required
          autofocus
        ></textarea>
      </label>
    </div>
    if not @sentences.is_empty() {
      <p class="muted">
        "We read that as {@sentences.size.with_noun("sentence", "sentences")}. Nobody can cut into one without asking you."
        if @sentences.any(it => not it.doubts.is_empty()) {
          " Where a period may not end a sentence, we've kept both sides together."
        }
      </p>
      <ol class="list">
        for i, sentence in @sentences key i {
          <li>
            <div>
              <p class="words" dir="auto">{sentence.text}</p>
              if not sentence.doubts.is_empty() {
                <p class="row">
                  for doubt in sentence.doubts {
                    <button type="button" class="small" on.click={separate(doubt.at)}>
                      <span>
                        "Separate after "
                        <span dir="auto">"“{unicode.truncate_start(doubt.word, 10)}”"</span>
                      </span>
                    </button>
                  }
                </p>
              }
            </div>
            if i > 0 {
              <button
                type="button"
                class="ghost small"
                aria-label="Join sentence {i + 1} to the one above"
                on.click={@joined.push(Gap { words: words_in(@text), at: sentence.start })}
              >
                "Join to above"
              </button>
            }
          </li>
        }
      </ol>
    }
    if @sentences.size < divide(@text, [], @separated).size {
      <p>
        <button type="button" class="link" on.click={@joined.clear()}>"Separate them again"</button>
      </p>
    }
    <div>
      <label>"How should we credit you?" <input name="credit" value={name} required/></label>
      <small class="muted">
        "Add your job or company if you like. The words and the credit can't be changed later."
      </small>
    </div>
    <footer><button class="primary">"Choose your terms"</button></footer>
  </form>
}

// The space before `words[at]`, when those were the statement's words.
data Gap { words: List<Text>, at: Int }

// Where that is now, once for each of the two words beside it that's still there.
fn Gap.positions_in(self, words: [Text]) -> List<Int> {
  diff.items(@words, words).filter_map(change => match change {
    :same(was, now) if was == @at => some(Int(now))
    :same(was, now) if was + 1 == @at => some(Int(now) + 1)
    else => none
  })
}

fn words_in(text: Str) -> List<Text> { tidy(text).words().list().map(word => Text(word)) }

// `start` is its first word's position in the statement.
data Sentence { text: Text, start: Int, doubts: List<Doubt> = [] }

// A doubtful end that's joined. It comes after `word`, and before the statement's word `at`.
data Doubt { key at: Int, word: Text }

// A join lasts while either word beside it does. A separation needs both, since otherwise it could
// end up at a doubtful end that the customer never looked at.
fn divide(text: Str, joined: [Gap], separated: [Gap]) -> List<Sentence> {
  words = words_in(text)
  joins = joined.flat_map(gap => gap.positions_in(words))
  breaks = separated.filter_map(gap => match gap.positions_in(words) {
    [after_one, before_other] if after_one == before_other => some(after_one)
    else => none
  })

  var whole = List<Sentence>(), at = 0, is_doubtful = false
  for part in split(text) {
    if at > 0 and (joins.has(at) or (is_doubtful and not breaks.has(at))) {
      edit last = whole[whole.size - 1]
      last.text += " {part}"
      if is_doubtful { last.doubts.push(Doubt { at, word: words[at - 1] }) }
    } else {
      whole.push(Sentence { text: part, start: at })
    }

    at += part.words().list().size
    is_doubtful = has_doubtful_end(part)
  }

  whole
}

view TermsStep(written: Written, chosen: Chosen, last_day: Date, on.back: Chosen) {
  var draft = Draft<Terms>.blank().preset((edit terms) => {
    terms.required.set(chosen.required_in(written.sentences))
    terms.channels.set(chosen.channels)
    terms.last_day.set(last_day)
  })

  fn go_back() {
    on.back(Chosen {
      sentences: written.sentences,
      required: (@draft.required.value() else []).map(i => copy written.sentences[i]),
      channels: @draft.channels.value() else [],
      last_day: @draft.last_day.value(),
    })
  }

  <form
    class="card"
    edits={edit @draft}
    key={written.sentences.join("\n")}
    on.submit={
      _ = await Server.statements.give(written.credit, written.sentences, form)
      toasts.show("Thank you. Your statement has been saved.", kind: :success)
      router.push("/")
    }
  >
    <TermsFields sentences={written.sentences} terms={edit @draft}/>
    <footer>
      <button type="button" on.click={go_back()}>"Back"</button>
      <button class="primary">"Give permission"</button>
    </footer>
  </form>
}
