// What a customer has agreed to. The server decides by these functions, and the page uses the same
// ones to show what it will decide.
import time { Date }

pub table Channel | label: Str {
  website         | "Website"
  social          | "Social media"
  email           | "Email"
  ads             | "Paid ads"
  print           | "Print"
  sales           | "Sales decks"
  press           | "Press"
  events          | "Events"
}

// `required` has the positions of the sentences that must stay in. With no channels, the customer
// is asked about every use.
pub data Terms { required: List<Int>, channels: List<Channel>, last_day: Date }

pub data Permission { sentences: List<Text>, terms: Terms, is_withdrawn: Bool = false }

// A permission lasts through its last day.
pub fn Permission.is_in_force(self, today: Date) -> Bool {
  not @is_withdrawn and today <= @terms.last_day
}

pub fn Permission.text(self) -> Text { @sentences.join(" ") }
