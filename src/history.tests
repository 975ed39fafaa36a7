import server/scenarios
import ../share/permission { Terms, sample_permission }
import ./helpers { ann_and_mia, approve, give_sample, invited, quote, set_terms }
import ./main { play }
import ./statements
import ./takedowns

test "the history has each change once, with who made it" with scenarios {
  play(() => {
    (ann, mia, id) = ann_and_mia()
    _ = give_sample(ann)
    use = quote(mia, id, "Wow.")
    approve(ann, use)
    for _ in 0..2 { set_terms(ann, id, terms => terms.channels.clear()) }
    for _ in 0..2 { ann.send(Server.statements.withdraw(id)) }
    mia.send(Server.takedowns.mark_taken_down(use))

    first_terms = sample_permission().terms
    entries = ann.send(Server.history.of_statement(id)).reversed()
    expect entries.map(it => it.actor) == ["ann", "mia", "ann", "ann", "ann", "mia"]
    expect entries.map(it => it.happening) == [
      :given(first_terms),
      :quotation(use, :asked),
      :quotation(use, :approved),
      :terms_changed(Terms { ..first_terms, channels: [] }),
      :withdrawn,
      :quotation(use, :taken_down),
    ]
    expect invited("bo").send(Server.history.of_statement(id)) fails e and e.kind is :not_found
  })
}
