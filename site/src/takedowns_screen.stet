// The uses that have lost their permission, by channel, for the team to work through.
import ../../share/permission { Channel }
import ../../src/takedowns
import ./layout { Shell }
import ./use_parts { TakeDownButton, UseRow }

view TakedownsScreen() at "/takedowns" in Shell {
  live due = await Server.takedowns.due()

  <title>"Takedowns"</title>
  <hgroup>
    <h1>"Takedowns"</h1>
    <p>"These uses have lost their permission. Remove each one, and then mark it off."</p>
  </hgroup>
  if @due.is_empty() { <p class="empty">"Nothing has to come down."</p> }
  for channel in Channel.all {
    uses = @due.filter(use => use.channel == channel)
    if uses.is_empty() { continue }
    <section>
      <h2>{channel.label}</h2>
      <ul class="list">
        for use in uses { <UseRow use={use}><TakeDownButton use={use}/></UseRow> }
      </ul>
    </section>
  }
}
