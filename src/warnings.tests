// The mail that warns the team before a use ends.
import test_tabs { css, open_tab }
import server/scenarios { checkpoint, kill, start, wait }
import ../share/permission { date, march }
import ./answers
import ./helpers {
  ann_and_mia_all_march, mailed, quote, quoted_three_times, set_terms, sign_in_by_form, warnings,
}
import ./main { play }
import ./takedowns

test "the team is warned once, 30 days and 7 days before any use's last day" with scenarios {
  set_time_limit(2m)
  play(() => {
    it = quoted_three_times()
    set_terms(it.ann, it.statement_id, terms => { terms.last_day = date(4, 30) })

    // Each of these waits runs from just before one midnight to just before the next.
    wait(14h + 45m)
    for day in march(2).through(date(5, 2)) {
      since = checkpoint()
      wait(30m)
      is_warned = [march(24), march(31), date(4, 23)].has(day)
      for name in ["admin", "mia"] {
        mails = since.outgoing_calls("MAIL {name}@example.com")
        expect mails.count(mail => mail.contains("/ending")) == if is_warned { 1 } else { 0 }
        expect mails.count(mail => mail.contains("/takedowns"))
          == if day > march(31) { 1 } else { 0 }
        expect not mails.any(mail => mail.contains("love"))
      }

      sent = since.outgoing_calls("MAIL").size
      wait(23h + 30m)
      expect since.outgoing_calls("MAIL").size == sent
      expect since.outgoing_calls("MAIL ann@example.com").is_empty()
    }
  })
}

test "only a use that's cleared causes a warning" with scenarios {
  play(() => {
    (ann, mia, id) = ann_and_mia_all_march()
    set_terms(ann, id, terms => { terms.last_day = march(9) })
    _ = quote(mia, id, "Never answered.")
    ann.send(Server.answers.decline(quote(mia, id, "Declined.")))
    use = quote(mia, id, "I love it.")
    is_down = each(true, false)
    if is_down { mia.send(Server.takedowns.mark_taken_down(use)) }
    expect mailed(() => wait(24h)) == if is_down { [] } else { warnings }

    // A restart doesn't repeat it.
    expect mailed(() => {
      kill()
      start([])
    }).is_empty()
  })
}

test "a warning's link leads to the uses that are ending soon" with scenarios, test_tabs {
  play(() => {
    it = quoted_three_times()
    set_terms(it.ann, it.statement_id, terms => { terms.last_day = date(4, 1) })
    tab = open_tab("/ending")
    sign_in_by_form(tab, "mia", "a-password")
    expect tab.texts(css(".use-row a"))
      == ["Brochure", "Ask to renew", "Pricing page", "Ask to renew"]
    expect tab.texts(css(".use-row .warning")) == ["30 days left", "30 days left"]
  })
}
