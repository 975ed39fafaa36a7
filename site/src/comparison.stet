// What a quotation drops from a statement, or changes in it.
import icons { Icon }
import extra/diff_view
import extra/prose_diff
import ../../share/permission { Channel, Permission }
import ../../src/shown { ShownStatement }
import ./changes

pub view Comparison(permission: Permission, wording: Str) {
  live pieces = changes.between(permission.sentences, wording)
  live row = prose_diff.Row {
    change: :edited,
    kind: :paragraph,
    pieces: @pieces,
    old_index: 0,
    new_index: 0,
  }

  <div class="stack comparison">
    <diff_view.ProseRows class="words" rows={[@row]} whole_text={true}/>
    <p class="row muted legend">
      if @pieces.all(piece => piece.change is :same) { "Nothing was dropped or changed." }
      if @pieces.any(piece => piece.change is :removed) { <del>"Dropped"</del> }
      if @pieces.any(piece => piece.change is :added) { <ins>"Added"</ins> }
    </p>
  </div>
}

// The reasons why a quotation needs the customer's approval.
pub view Concerns(statement: ShownStatement, wording: Str, channel: Channel, has_said_no: Bool) {
  live permission = statement.permission
  live who = if statement.is_own { "You" } else { statement.customer }

  <ul class="concerns">
    if has_said_no {
      <Concern>"{@who} said no to this use before, and only a new yes changes that."</Concern>
    }
    for concern in @permission.concerns(wording, channel) {
      <Concern>
        match concern {
          :reworded => "It isn't whole sentences, unchanged and in order."
          :drops_required => {
            "It lacks what must stay in:"
            for i, sentence in missing(@permission, wording) key i {
              " " <span dir="auto">"“{sentence}”"</span>
            }
          }
          :new_channel => "{channel.label} isn't one of the agreed channels."
        }
      </Concern>
    }
  </ul>
}

view Concern(children: view()) {
  <li><Icon name={icons.triangle_alert}/><div>children()</div></li>
}

// If the wording has each required sentence, then one is needed twice or is only part
// of another, so this gives them all.
fn missing(permission: Permission, wording: Str) -> List<Text> {
  required = permission.terms.required
  absent = permission.lacking(required, wording)
  (if absent.is_empty() { required } else { absent }).map(i => copy permission.sentences[i])
}
