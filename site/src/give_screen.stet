// A customer gives a statement in two steps: first its words, and then its terms.
import ../../src/statements
import ./layout { Shell }
import ./terms_step { Chosen, TermsStep }
import ./words_step { WordsStep, Written }

view GiveScreen() at "/give" in Shell {
  live suggested = await Server.statements.suggestions()
  var written: Written? = none
  var chosen = Chosen {}

  <title>"Give a statement"</title>
  <div class="stack long-form">
    <hgroup>
      <h1>"Give a statement"</h1>
      <p>
        if @written is none { "Step 1 of 2: your words" } else { "Step 2 of 2: your terms" }
      </p>
    </hgroup>

    // The first step is only hidden, so that it's as they left it if they come back.
    <div hidden={@written is not none}>
      <WordsStep name={@suggested.credit} on.done={@written = value}/>
    </div>
    if @written is some(written) {
      <TermsStep
        written={written}
        chosen={@chosen}
        last_day={@chosen.last_day else @suggested.last_day}
        on.back={
          @chosen = value
          @written = none
        }
      />
    }
  </div>
}
