// A marketer asks a customer to renew a statement.
import router
import ../../src/renewals
import ../../src/statements
import ./layout { Field, Shell }
import ./statement_parts { StatementCard }

view AskRenewalScreen(id: Text) at "/statements/{id}/renew" in Shell {
  live statement = await Server.statements.one(id)

  <title>"Ask {@statement.customer} to renew"</title>
  <div class="stack long-form">
    <hgroup>
      <h1>"Ask {@statement.customer} to renew"</h1>
      <p>"They choose the day in the end, and which of their approvals to renew with it."</p>
    </hgroup>
    <StatementCard statement={@statement}/>
    if @statement.may_ask_to_renew {
      <form
        class="card"
        on.submit={
          renewal_id = await Server.renewals.ask(id, form)
          router.push("/renewals/{renewal_id}")
        }
      >
        <Field label="Proposed last day" name="last_day" type="date" required/>
        <div>
          <label>
            "Note to the customer (optional)" <textarea name="note" maxlength="500"></textarea>
          </label>
        </div>
        <footer>
          <button type="button" on.click={router.push("/statements/{id}")}>"Cancel"</button>
          <button class="primary">"Send request"</button>
        </footer>
      </form>
    } else if @statement.renewal_id is some(waiting_id) {
      <p class="alert warning">
        <span>
          "A renewal is already waiting. " <a href="/renewals/{waiting_id}">"See the request"</a>
        </span>
      </p>
    } else if @statement.permission.is_withdrawn {
      <p class="alert warning">"This statement has been withdrawn, so it can't be renewed."</p>
    } else {
      <p class="alert warning">"Only the marketing team can ask for a renewal."</p>
    }
  </div>
}
