// An approval is an exception to a term only until the customer's terms drop that restriction.
import server/scenarios
import ../share/permission { march }
import ./helpers {
  ann_and_mia_all_march, approve, mailed, quote, set_terms, standing_of, to_the_team,
}
import ./main { play }

test "once a channel has been allowed, removing it stops an approval on it" with scenarios {
  play(() => {
    (ann, mia, id) = ann_and_mia_all_march()
    (print, ads) = (quote(mia, id, "I love it.", :print), quote(mia, id, "I love it.", :ads))
    for use in [print, ads] { approve(ann, use) }
    set_terms(ann, id, terms => { terms.channels = [:website] })
    expect standing_of(mia, print) == :cleared(march(31))

    set_terms(ann, id, terms => terms.channels.push(:print))
    expect mailed(() => set_terms(ann, id, terms => { terms.channels = [:website] })) == to_the_team
    expect standing_of(mia, print) == :must_come_down(:channel_removed)
    expect standing_of(mia, ads) == :cleared(march(31))

    set_terms(ann, id, terms => terms.channels.push(:print))
    expect standing_of(mia, print) == :cleared(march(31))
  })
}

test "a sentence that's required again stops an approval that lacks it" with scenarios {
  play(() => {
    (ann, mia, id) = ann_and_mia_all_march()
    set_terms(ann, id, terms => { terms.required = [1] })
    first = quote(mia, id, "I love it.")
    approve(ann, first)
    set_terms(ann, id, terms => terms.required.clear())
    set_terms(ann, id, terms => { terms.required = [1] })
    expect standing_of(mia, first) == :must_come_down(:sentence_required)

    second = quote(mia, id, "I love it.")
    approve(ann, second)
    expect standing_of(mia, second) == :cleared(march(31))
    expect standing_of(mia, first) == :replaced(second)
  })
}

test "only the changes after a yes count, and not those while its request waited" with scenarios {
  play(() => {
    (ann, mia, id) = ann_and_mia_all_march()
    use = quote(mia, id, "I love it.", :print)
    set_terms(ann, id, terms => terms.channels.push(:print))
    set_terms(ann, id, terms => { terms.channels = [:website] })
    approve(ann, use)
    set_terms(ann, id, terms => terms.channels.clear())
    expect standing_of(mia, use) == :cleared(march(31))
  })
}
