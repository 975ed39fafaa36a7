// The uses that are ending soon. A warning's mail links here, and the overview has them too.
import time { Date }
import ../../share/renewal { days_between, days_of_warning }
import ../../src/quotations
import ../../src/shown { ShownQuotation }
import ../../src/statements
import ./layout { Shell }
import ./use_parts { UseRow }

view EndingScreen() at "/ending" in Shell {
  live uses = await Server.quotations.list()
  live today = await Server.statements.today()

  <title>"Ending soon"</title>
  <hgroup>
    <h1>"Ending soon"</h1>
    <p>"These uses will have to come down, unless they're renewed."</p>
  </hgroup>
  <EndingList endings={ending_soon(@uses, @today)}/>
}

pub view EndingList(endings: [Ending]) {
  if endings.is_empty() {
    <p class="empty">"Nothing ends in the next {days_of_warning} days."</p>
  }
  <ul class="list">
    for ending in endings key ending.use.id {
      <UseRow use={ending.use}>
        <span class="badge warning">
          if ending.days_left == 0 {
            "Last day"
          } else {
            "{ending.days_left.with_noun("day", "days")} left"
          }
        </span>
      </UseRow>
    }
  </ul>
}

pub data Ending { use: ShownQuotation, days_left: Int }

// Gives the soonest first.
pub fn ending_soon(uses: [ShownQuotation], today: Date) -> List<Ending> {
  var found = List<Ending>()
  for use in uses {
    :cleared(last_day) = use.standing else continue
    days_left = days_between(today, last_day)
    if days_left <= days_of_warning { found.push(Ending { use, days_left }) }
  }

  found.sorted_by(ending => ending.days_left)
}
