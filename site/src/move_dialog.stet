// A marketer moves a cleared use to another place.
import router
import widgets/dialog
import ../../src/moves
import ../../src/shown { ShownQuotation }
import ./layout { Field }

// This stays open if the use stops being cleared, so that the marketer is told why it didn't move.
pub view MoveDialog(use: ShownQuotation, on.close) {
  live rests_on_approval = use.standing is :cleared(_)
    and not use.statement.permission.concerns(use.wording, use.channel).is_empty()

  <dialog.Dialog aria-label="Move this quotation" on.close={on.close()}>
    <form
      on.submit={
        id = await Server.moves.move_to(use.id, form)
        router.push("/uses/{id}")
      }
    >
      <h2>"Move this quotation"</h2>
      if @rests_on_approval {
        <p>
          "{use.statement.customer} approved this for “{use.place}” only, so another place needs "
          "their approval too."
        </p>
      } else {
        <p>
          "It will be marked as taken down from “{use.place}”, so check that it's gone from there."
        </p>
        <Field label="New place" name="place" placeholder="A page, a campaign or a link" required/>
      }
      <footer>
        <button type="button" on.click={on.close()}>"Cancel"</button>
        if @rests_on_approval {
          <a class="button primary" href="/statements/{use.statement.id}/quote">
            "Ask for approval"
          </a>
        } else {
          <button class="primary">"Move it"</button>
        }
      </footer>
    </form>
  </dialog.Dialog>
}
