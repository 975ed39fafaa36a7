// Where a use stands, in words that suit both the customer and the marketer.
import locale
import ../../share/standing { Reason, Standing }
import ../../src/shown { ShownQuotation }

pub table label(standing: Standing) -> Str {
  :waiting           => "Waiting"
  :cleared(_)        => "Cleared"
  :must_come_down(_) => "Must come down"
  :declined          => "Declined"
  :lapsed            => "Lapsed"
  :canceled          => "Canceled"
  :taken_down        => "Taken down"
}

pub table tone(standing: Standing) -> Literal {
  :waiting           => "warning"
  :cleared(_)        => "success"
  :must_come_down(_) => "danger"
  else               => "neutral"
}

pub fn explanation(use: ShownQuotation) -> Text {
  customer = use.statement.customer
  match use.standing {
    :waiting => "It can't be used unless {customer} approves it."
    :cleared(last_day) if use.consent is :passed =>
      "It fits the terms, and can be used through {locale.date(last_day)}."
    :cleared(last_day) => "{customer} approved this one use, through {locale.date(last_day)}."
    :must_come_down(reason) => why_down(use, reason)
    :declined => "{customer} said no, so it can't be used."
    :lapsed => "The permission stopped before {customer} answered."
    :canceled => "The request was canceled before {customer} answered."
    :taken_down => "It's no longer in use."
  }
}

fn why_down(use: ShownQuotation, reason: Reason) -> Text {
  match reason {
    :withdrawn => "The permission was withdrawn."
    :ended(last_day) => "The permission ended on {locale.date(last_day)}."
    :revoked => "The approval was taken back."
    :channel_removed => "{use.channel.label} is no longer an agreed channel."
    :sentence_required => "It lacks a sentence that now must stay in."
  }
}
