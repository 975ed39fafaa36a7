// The fields in which a customer sets a statement's terms, at first and later.
import editing { Draft }
import ../../share/permission { Channel, Terms }
import ./statement_parts { ChannelIcon }

pub view TermsFields(sentences: [Text], edit terms: Draft<Terms>) {
  <fieldset>
    <legend>"Which sentences must stay in?"</legend>
    <p class="muted">
      "Any that you don't tick can be left out without asking you. None can be reworded."
    </p>
    for i, sentence in sentences key i {
      <label class="choice must-stay">
        <input type="checkbox" value={i} checked={edit @terms.required}/>
        <span class="words" dir="auto">{sentence}</span>
      </label>
    }
  </fieldset>
  <fieldset>
    <legend>"Where may we use it?"</legend>
    <p class="muted">"You'll be asked before it's used anywhere else."</p>
    <div class="choices">
      for channel in Channel.all {
        <label class="choice">
          <input type="checkbox" value={channel} checked={edit @terms.channels}/>
          <ChannelIcon channel={channel}/>
          {channel.label}
        </label>
      }
    </div>
  </fieldset>
  <fieldset>
    <legend>"For how long?"</legend>
    <p class="muted">
      "When this day ends, at midnight UTC, every use has to come down. You can also withdraw at any time."
    </p>
    <div class="row">
      <input type="date" aria-label="Last day" value={edit @terms.last_day} required/>
    </div>
  </fieldset>
}
