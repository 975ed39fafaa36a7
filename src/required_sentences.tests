// A wording has a sentence only if that's one of its whole sentences, or a run of them.
import test_tabs { css }
import server/scenarios
import ../share/permission { march }
import ./helpers { ann_and_mia, ann_and_mia_all_march, approve, quote, set_terms, standing_of }
import ./main { play }

test "an approval stops if a newly required sentence is only inside a longer one" with scenarios {
  play(() => {
    (ann, mia, id) = ann_and_mia_all_march()
    uses = [
      quote(mia, id, "Nobody thinks It's slow."),
      quote(mia, id, "They said “Wow. It's slow. Yes” and were wrong."),
      quote(mia, id, "I really love it. It's slow."),
    ]
    for use in uses { approve(ann, use) }
    set_terms(ann, id, terms => { terms.required = [1] })
    expect uses.map(use => standing_of(mia, use)) == [
      :must_come_down(:sentence_required),
      :must_come_down(:sentence_required),
      :cleared(march(31)),
    ]
  })
}

test "a request lacks a sentence that's only inside a longer one" with scenarios, test_tabs {
  play(() => {
    (ann, mia, id) = ann_and_mia()
    set_terms(ann, id, terms => terms.required.push(2))
    (wording, lacking) = each(
      ("Nobody thinks It's slow. Buy it.", "“It's slow.”"),
      ("Nobody thinks It's slow.", "“It's slow.” “Buy it.”"),
    )
    _ = quote(mia, id, wording)
    expect ann.open_tab("/").texts(css(".concerns li")) == [
      "It isn't whole sentences, unchanged and in order.",
      "It lacks what must stay in: {lacking}",
    ]
  })
}
