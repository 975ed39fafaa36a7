// Who did what to a statement and its quotations, newest first.
import locale
import ../../share/permission { Terms }
import ../../src/history { RenewalStep, ShownEntry, Step }
import ../../src/shown { ShownQuotation }

pub view HistoryList(entries: [ShownEntry], uses: [ShownQuotation]) {
  <ol class="list history">
    for entry in entries {
      <li>
        <div>
          <p>"{entry.actor} {what_happened(entry, uses)}"</p>
          if entry.happening is :given(terms) | :terms_changed(terms) {
            <small class="terms">{summary(terms)}</small>
          }
          <small>{locale.date_time(entry.at)}</small>
        </div>
      </li>
    }
  </ol>
}

fn what_happened(entry: ShownEntry, uses: [ShownQuotation]) -> Text {
  match entry.happening {
    :given(_) => "gave this statement"
    :terms_changed(_) => "changed the terms"
    :withdrawn => "withdrew permission"
    :account_disabled => "disabled the account, which withdrew permission"
    :quotation(id, step) => {
      place = uses.first_where(use => use.id == id)?.place else "…"
      "{verb(step)} “{place}”{detail(step)}"
    }
    :renewal(_, step) => renewal_step(step)
  }
}

fn renewal_step(step: RenewalStep) -> Text {
  match step {
    :asked(last_day) => "asked for a renewal through {locale.date(last_day)}"
    :canceled => "canceled the request for a renewal"
    :accepted(last_day) => "accepted a renewal through {locale.date(last_day)}"
    :declined => "declined a renewal"
  }
}

table verb(step: Step) -> Str {
  :passed        => "recorded a use in"
  :asked         => "asked about"
  :approved      => "approved"
  :declined      => "declined"
  :revoked       => "took back the approval of"
  :canceled      => "canceled the request about"
  :taken_down    => "took it down from"
  :renewed(_)    => "renewed"
  :moved_to(_)   => "took it down from"
  :moved_from(_) => "recorded a use in"
}

fn detail(step: Step) -> Text {
  match step {
    :renewed(last_day) => " through {locale.date(last_day)}"
    :moved_to(place) => ", and moved it to “{place}”"
    :moved_from(place) => ", moved from “{place}”"
    else => ""
  }
}

fn summary(terms: Terms) -> Text {
  channels = terms.channels.map(channel => Text(channel.label))
  places: Text = if channels.is_empty() { "Only by asking" } else { locale.list(channels) }
  var text: Text = "{places}, through {locale.date(terms.last_day)}."
  if not terms.required.is_empty() {
    noun = if terms.required.size == 1 { "Sentence" } else { "Sentences" }
    text += " {noun} {locale.list(terms.required.map(i => "{i + 1}"))} must stay."
  }

  text
}
