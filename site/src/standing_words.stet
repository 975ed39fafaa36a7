// Where a use stands, in words.
import locale
import ../../share/standing { Reason, Standing }
import ../../src/shown { ShownQuotation }

pub table label(standing: Standing) -> Str {
  :waiting           => "Waiting"
  :cleared(_)        => "Cleared"
  :must_come_down(_) => "Must come down"
  :declined          => "Declined"
  :lapsed            => "Lapsed"
  :canceled          => "Canceled"
  :taken_down        => "Taken down"
  :replaced(_)       => "Replaced"
}

pub table tone(standing: Standing) -> Literal {
  :waiting           => "warning"
  :cleared(_)        => "success"
  :must_come_down(_) => "danger"
  else               => "neutral"
}

pub fn explanation(use: ShownQuotation) -> Text {
  name = use.statement.customer
  who: Text = if use.statement.is_own { "You" } else { name }
  whose: Text = if use.statement.is_own { "your" } else { "{name}'s" }
  match use.standing {
    :waiting => "It can't be used without {whose} approval."
    :cleared(last_day) if use.consent is :passed =>
      "It fits the terms, and can be used through {locale.date(last_day)}."
    :cleared(last_day) => "{who} approved this one use, through {locale.date(last_day)}."
    :must_come_down(reason) => why_down(use, who, reason)
    :declined => "{who} said no, so it can't be used."
    :lapsed => "The permission stopped before there was an answer."
    :canceled => "The request was canceled before there was an answer."
    :taken_down => "It's no longer in use."
    :replaced(_) => "This use was allowed again, and a later quotation says where it stands."
  }
}

fn why_down(use: ShownQuotation, who: Str, reason: Reason) -> Text {
  match reason {
    :withdrawn => "The permission was withdrawn."
    :ended(last_day) => "The permission ended on {locale.date(last_day)}."
    :revoked => "The approval was taken back."
    :said_no => "{who} said no to this use."
    :channel_removed => "{use.channel.label} is no longer an agreed channel."
    :sentence_required => "It lacks a sentence that now must stay in."
  }
}
