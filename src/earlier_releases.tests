import server/private_rows { Private }
import ../share/permission { sample_permission }
import ../share/standing { Consent, Use }
import ./records { Entry, Place, Quotation, Step }

// Before quotations were replaced, a customer could take back an approval that a later one had
// taken over. That wasn't a no, unless the two places only became the same afterwards.
test "a take-back that an earlier release didn't count as a no gets no number" {
  (later_place, was_a_no) = each(("STRAẞE ", false), ("STRASSE", true))
  var db = State {}
  for (id, place, consent) in [
    ("first", "Straße", Consent.revoked),
    ("second", later_place, Consent.approved(sample_permission().terms)),
  ] {
    db.quotations.put(id, Private("ann", Quotation {
      statement_id: "given",
      marketer_id: "mia",
      use: Use { wording: "Wow.", channel: :website, consent },
      place: Place.of(place) else never,
      note: "",
      submitted_at: Moment.epoch(),
    }))
  }

  for i, (id, step) in [
    ("first", Step.approved),
    ("second", :asked),
    ("second", :approved),
    ("first", :revoked),
  ] {
    entry = Entry { at: Moment.epoch(), actor_id: "ann", happening: :quotation(id, step) }
    db.history.put(("given", "{i}"), Private("ann", entry))
  }

  expect answered_in_history(db) == if was_a_no { ["first", "second", "first"] } else { ["second"] }
}
