// Opens a book that was saved while "Poster in Hauptstraße" and "POSTER IN HAUPTSTRASSE" were two
// places. Ann's statements are for Website through March 31, and each one's credit names it. In
// these, Mia submitted "I love it." for Print at the first place, and then at the second:
// - "Lost no": Ann declined the first and allowed Print, and the second then passed.
// - "In order": she declined the first, and then approved the second.
// - "Yes, then no": she approved the second, and then declined the first.
// - "No, then yes": she declined the second, and then approved the first.
// - "Taken back": she approved both, and then took back the first.
// - "Both approved" and "Both waiting".
// "Half" was divided after "Sen.", and "Note" has a quotation that passed with a note.
import server/scenarios { TestClient, kill, start, wait }
import ../share/permission { march }
import ../share/standing { Standing }
import ./answers
import ./helpers {
  approve, mailed, open_book, quote, set_terms, standing_of, standings, to_take_down, to_the_team,
}
import ./quotations
import ./statements
import ./takedowns

const saved: [u8] = embed "two_spellings.bin"

// The oldest comes first.
fn ids(mia: TestClient, id: Str) -> List<Text> {
  mia.send(Server.quotations.of_statement(id)).map(it => copy it.id).reversed()
}

test "a saved use that passed over a no at another spelling must come down" with scenarios {
  open_book(saved, "Lost no", (_, mia, id) => {
    expect standings(mia, id) == [:declined, :must_come_down(:said_no)]
    expect mia.send(Server.quotations.of_statement(id)).map(it => it.place)
      == ["POSTER IN HAUPTSTRASSE", "Poster in Hauptstraße"]
    expect to_take_down(mia).has(ids(mia, id)[1]) and mailed(() => wait(24h)) == to_the_team
  })
}

test "a saved statement keeps its sentences" with scenarios {
  open_book(saved, "Half", (ann, _, id) => {
    expect ann.send(Server.statements.one(id)).permission.sentences
      == ["I doubt that Sen.", "Warren likes it."]
  })
}

test "of saved answers at two spellings, the last that was given decides" with scenarios {
  credit = each("In order", "Yes, then no", "No, then yes", "Taken back", "Both approved")
  open_book(saved, credit, (_, mia, id) => {
    (replaced, cleared) = (Standing.replaced(ids(mia, id)[1]), Standing.cleared(march(31)))
    expected: List<Standing> = match credit {
      "In order" => [:declined, cleared]
      "Yes, then no" => [:declined, :must_come_down(:said_no)]
      "No, then yes" => [cleared, :declined]
      "Taken back" => [replaced, :must_come_down(:said_no)]
      else => [replaced, cleared]
    }

    expect standings(mia, id) == expected
    kill()
    start([])
    expect standings(mia, id) == expected
  })
}

test "of two saved requests for one use, the last to be answered decides" with scenarios {
  open_book(saved, "Both waiting", (ann, mia, id) => {
    (uses, yes_at) = (ids(mia, id), each(0, 1))
    (yes, no) = (uses[yes_at], uses[1 - yes_at])
    if each(true, false) {
      ann.send(Server.answers.decline(no))
      approve(ann, yes)
      expect standing_of(mia, yes) == :cleared(march(31))
      return
    }

    approve(ann, yes)
    if each(true, false) { mia.send(Server.takedowns.mark_taken_down(yes)) }
    ann.send(Server.answers.decline(no))
    set_terms(ann, id, terms => terms.channels.push(:print))
    _ = quote(mia, id, "I love it.", :print, "Poster in Hauptstraße")
    expect not standings(mia, id).any(it => it is :cleared(_))
  })
}

test "a note that's already saved stays, and its use can still be taken down" with scenarios {
  open_book(saved, "Note", (ann, mia, id) => {
    use = copy ids(mia, id)[0]
    mia.send(Server.takedowns.mark_taken_down(use))
    expect ann.send(Server.quotations.one(use)).note == "We'll pay you $500."
  })
}
