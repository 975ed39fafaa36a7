// What a quotation drops from a statement, or changes in it.
import icons { Icon }
import extra/diff_view
import extra/prose_diff
import ../../share/permission { Channel, Permission }

pub view Comparison(permission: Permission, wording: Str) {
  <div class="stack comparison">
    <diff_view.Prose
      class="words"
      before={prose_diff.from_text(permission.text())}
      after={prose_diff.from_text(wording)}
      whole_text={true}
    />
    <p class="row muted legend">
      if wording == permission.text() {
        "Nothing was dropped or changed."
      } else {
        <del>"Dropped"</del>
        <ins>"Added"</ins>
      }
    </p>
  </div>
}

// The reasons why a quotation needs the customer's approval.
pub view Concerns(permission: Permission, wording: Str, channel: Channel) {
  <ul class="concerns">
    for concern in permission.concerns(wording, channel) {
      <li>
        <Icon name={icons.triangle_alert}/>
        <div>
          match concern {
            :reworded => "It isn't whole sentences, unchanged and in order."
            :drops_required => "It lacks what must stay in: “{missing(permission, wording).join("” “")}”"
            :new_channel => "{channel.label} isn't one of the agreed channels."
          }
        </div>
      </li>
    }
  </ul>
}

// If each required sentence is somewhere in the wording, then one is needed twice or is only part
// of another, so this gives them all.
fn missing(permission: Permission, wording: Str) -> List<Text> {
  required = permission.terms.required.map(i => copy permission.sentences[i])
  absent = required.filter(sentence => not wording.contains(sentence))
  if absent.is_empty() { required } else { absent }
}
