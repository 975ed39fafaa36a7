// A marketer writes a quotation, and sees as they type whether it will pass.
import calls
import icons { Icon }
import locale
import router
import ../../share/permission { Channel, Permission }
import ../../share/places { place_key }
import ../../share/sentences { tidy }
import ../../src/quotations
import ../../src/refusals { UseKey }
import ../../src/shown { ShownStatement }
import ../../src/statements
import ./changes
import ./comparison { Comparison, Concerns }
import ./layout { Field, Shell }
import ./statement_parts { StatementCard }

view QuoteScreen(id: Text) at "/statements/{id}/quote" in Shell {
  live statement = await Server.statements.one(id)
  live uses_with_a_no = await Server.refusals.of_statement(id)

  <title>"Quote {@statement.customer}"</title>
  <hgroup>
    <h1>"Quote {@statement.customer}"</h1>
    <p>"To be credited as {@statement.credit} · {@statement.email}"</p>
  </hgroup>
  if @statement.may_quote {
    <QuoteForm key={id} statement={@statement} uses_with_a_no={@uses_with_a_no}/>
  } else {
    <p class="alert warning">"You can't quote this statement."</p>
    <StatementCard statement={@statement}/>
  }
}

view QuoteForm(statement: ShownStatement, uses_with_a_no: Set<UseKey>) {
  var typed = statement.permission.text()
  var channel = statement.permission.terms.channels.first() else Channel.website
  var place = ""
  live permission = statement.permission
  live wording = tidy(@typed)
  live has_said_no = uses_with_a_no.has(UseKey {
    statement_id: statement.id,
    wording: @wording,
    channel: @channel,
    place: place_key(@place),
  })

  live will_pass = not @has_said_no and @permission.concerns(@wording, @channel).is_empty()
  live decision = calls.deciding_on(@permission.terms)

  <form
    on.submit={
      id = await Server.quotations.submit(statement.id, @decision.seen, form)
      router.push("/uses/{id}")
    }
  >
    <div class="stack">
      <SentencePicker permission={@permission} typed={edit @typed}/>
      <div>
        <label>
          "Quotation"
          <textarea
            name="wording"
            class="writing"
            dir="auto"
            value={edit @typed}
            required
          ></textarea>
        </label>
      </div>
      <label>
        "Channel"
        <select name="channel" value={edit @channel}>
          for option in Channel.all {
            suffix = if @permission.terms.channels.has(option) { "" } else { " (needs approval)" }
            <option value={option.name}>"{option.label}{suffix}"</option>
          }
        </select>
      </label>
      <Field
        label="Where will it appear?"
        name="place"
        value={edit @place}
        placeholder="A page, a campaign or a link"
        required
      />
    </div>
    <div class="card stack preview">
      <h2>"Against the original"</h2>
      <Comparison permission={@permission} wording={@wording}/>
      <div class="stack verdict" class.passes={@will_pass} role="status">
        if @will_pass {
          <strong class="row success"><Icon name={icons.circle_check}/>"This passes"</strong>
          <p>"You can use it through {locale.date(@permission.terms.last_day)}."</p>
        } else {
          <strong>"This needs {statement.customer}'s approval"</strong>
          <Concerns
            statement={statement}
            wording={@wording}
            channel={@channel}
            has_said_no={@has_said_no}
          />
        }
      </div>
      <div hidden={@will_pass}>
        <label>
          "Note to the customer (optional)" <textarea name="note" maxlength="500"></textarea>
        </label>
      </div>
      <input type="hidden" name="is_expected_to_pass" value="{@will_pass}"/>
      <button class="primary">
        if @will_pass { "Record this use" } else { "Ask for approval" }
      </button>
    </div>
  </form>
}

// Ticking a sentence rebuilds the quotation from whole sentences.
view SentencePicker(permission: Permission, edit typed: Text) {
  live kept = changes.kept(permission.sentences, tidy(@typed))

  fn keep(position: Int, is_kept: Bool) {
    var chosen = List<Text>()
    for i, sentence in permission.sentences {
      if (if i == position { is_kept } else { @kept.has(i) }) { chosen.push(sentence) }
    }

    @typed = chosen.join(" ")
  }

  <fieldset>
    <legend>"Sentences to keep"</legend>
    for i, sentence in permission.sentences key i {
      <label class="choice">
        <input
          type="checkbox"
          aria-label="Keep sentence {i + 1}"
          checked={@kept.has(i)}
          on.change={keep(i, checked)}
        />
        <span class="words" dir="auto">{sentence}</span>
        if permission.terms.required.has(i) {
          <span class="badge warning end"><Icon name={icons.pin}/>"Must stay"</span>
        }
      </label>
    }
  </fieldset>
}
