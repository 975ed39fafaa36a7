// A customer changes a statement's terms, and sees first what that will bring down.
import editing { Draft }
import locale
import router
import time { Date }
import ../../share/permission { Permission, Terms }
import ../../share/standing { Use, no_overrides }
import ../../src/quotations
import ../../src/shown { ShownQuotation }
import ../../src/statements
import ./layout { Shell }
import ./terms_fields { TermsFields }

view TermsScreen(id: Text) at "/statements/{id}/terms" in Shell {
  live statement = await Server.statements.one(id)
  live uses = await Server.quotations.of_statement(id)
  live today = await Server.statements.today()

  <title>"Change your terms"</title>
  <div class="stack long-form">
    <h1>"Change your terms"</h1>
    if @statement.may_change {
      <TermsForm key={id} id={id} permission={@statement.permission} uses={@uses} today={@today}/>
    } else {
      <p class="alert warning">"You can't change this statement's terms."</p>
    }
  </div>
}

view TermsForm(id: Str, permission: Permission, uses: [ShownQuotation], today: Date) {
  var draft = Draft.of(permission.terms)
  live lost = places_lost(uses, permission, @draft.value() else permission.terms, today)

  <form
    class="card"
    edits={edit @draft}
    key={id}
    on.submit={
      await Server.statements.change_terms(id, form)
      router.push("/statements/{id}")
    }
  >
    <TermsFields sentences={permission.sentences} terms={edit @draft}/>
    if not @lost.is_empty() {
      <p class="alert warning" role="status">
        "Your words will have to come down from {locale.list(@lost)}."
      </p>
    }
    <footer>
      <button type="button" on.click={router.push("/statements/{id}")}>"Cancel"</button>
      <button class="primary">"Save terms"</button>
    </footer>
  </form>
}

fn places_lost(
  uses: [ShownQuotation],
  permission: Permission,
  terms: Terms,
  today: Date,
) -> List<Text> {
  changed = permission.with_terms(terms)
  uses.filter(it => it.standing is :cleared(_)).filter_map(it => {
    use = Use {
      wording: it.wording,
      channel: it.channel,
      consent: it.consent,
      approved_in: it.approved_in,
    }

    // It's cleared, so it isn't replaced, and the customer hasn't said no to it.
    if use.is_brought_down(no_overrides, permission, changed, today) {
      some("“{it.place}”")
    } else {
      none
    }
  })
}
