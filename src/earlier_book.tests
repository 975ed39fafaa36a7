// Opens a book that an earlier release saved in a scene. Ann joined by herself, and gave the
// sample's words three times, for Website and Email through March 31. Each statement's credit names
// it:
// - "Said no": she took back her approval of "I love it.", and the same use then passed.
// - "Exception": she approved a use for Print and then one for Paid ads, and then allowed Print.
// - "Sentence": she approved "Nobody thinks It's slow.", and then required "It's slow."
import server/scenarios { TestClient, wait }
import ../share/permission { march }
import ./helpers {
  accept_for, approve, mailed, move_to_place, open_book, quote, set_terms, standing_of,
  to_take_down, to_the_team,
}
import ./quotations
import ./renewals
import ./statements

const saved: [u8] = embed "earlier_book.bin"

fn open_at(credit: Str, scene: fn(TestClient, TestClient, Text)) { open_book(saved, credit, scene) }

test "someone who joined by themselves still signs in, and can withdraw" with scenarios {
  open_at("Exception", (ann, mia, id) => {
    ann.send(Server.statements.withdraw(id))
    expect mia.send(Server.quotations.of_statement(id)).map(it => it.standing)
      == [:must_come_down(:withdrawn), :must_come_down(:withdrawn)]
  })
}

test "a saved quotation that passed over a no must come down" with scenarios {
  open_at("Said no", (ann, mia, id) => {
    [second, first] = mia.send(Server.quotations.of_statement(id)) else never
    expect second.consent is :passed and to_take_down(mia).has(second.id)
    expect second.standing == :must_come_down(:said_no) and first.standing == :replaced(second.id)
    expect mailed(() => wait(24h)) == to_the_team

    third = quote(mia, id, "I love it.")
    approve(ann, third)
    expect standing_of(mia, third) == :cleared(march(31))
    expect standing_of(mia, second.id) == :replaced(third)
  })
}

test "a saved exception stops when a channel that was already allowed is removed" with scenarios {
  open_at("Exception", (ann, mia, id) => {
    set_terms(ann, id, terms => { terms.channels = [:website] })
    expect mia.send(Server.quotations.of_statement(id)).map(it => (it.channel, it.standing))
      == [(:ads, :cleared(march(31))), (:print, :must_come_down(:channel_removed))]
  })
}

test "a saved approval whose required sentence is inside a longer one must come down"
    with scenarios {
  open_at("Sentence", (_, mia, id) => {
    expect mia.send(Server.quotations.of_statement(id)).map(it => it.standing)
      == [:must_come_down(:sentence_required)]
  })
}

test "a saved approval can be renewed, and stays an exception" with scenarios {
  open_at("Exception", (ann, mia, id) => {
    [ads, print] = mia.send(Server.quotations.of_statement(id)) else never
    later = march(31).plus_days(30) else never
    accept_for(ann, mia.send(Server.renewals.ask(id, later, "")), later, [ads.id])
    expect standing_of(mia, ads.id) == :cleared(later)
    expect standing_of(mia, print.id) == :cleared(march(31))
  })
}

test "a saved use can be moved, unless only its approval clears it" with scenarios {
  open_at("Exception", (_, mia, id) => {
    [ads, print] = mia.send(Server.quotations.of_statement(id)) else never
    expect move_to_place(mia, ads.id, "Poster") fails e and e.message.contains("one place only")
    expect standing_of(mia, move_to_place(mia, print.id, "Poster")) == :cleared(march(31))
    expect standing_of(mia, print.id) == :taken_down
  })
}
