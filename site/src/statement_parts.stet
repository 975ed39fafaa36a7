// The ways in which a statement and its terms are drawn.
import icons { Icon }
import locale
import ../../share/permission { Channel, Permission }
import ../../src/shown { ShownStatement }

// A statement's sentences, with those that must stay in marked.
pub view Words(permission: Permission) {
  <blockquote class="words" dir="auto">
    for i, sentence in permission.sentences key i {
      if i > 0 { " " }
      if permission.terms.required.has(i) {
        <mark title="Must stay in"><Icon name={icons.pin}/>{sentence}</mark>
      } else {
        {sentence}
      }
    }
  </blockquote>
}

pub view StatementCard(statement: ShownStatement, children: view()) {
  live terms = statement.permission.terms

  <div class="card stack statement">
    <Words permission={statement.permission}/>
    <p class="credit">"— {statement.credit}"</p>
    <p class="row channels">
      for channel in @terms.channels { <ChannelBadge channel={channel}/> }
      if @terms.channels.is_empty() { <span class="badge">"Ask before every use"</span> }
    </p>
    <footer class="row">
      <PermissionStatus statement={statement}/>
      <div class="row end">children()</div>
    </footer>
  </div>
}

view PermissionStatus(statement: ShownStatement) {
  last_day = locale.date(statement.permission.terms.last_day)

  if statement.permission.is_withdrawn {
    <span class="status danger">"Withdrawn"</span>
  } else if statement.is_in_force {
    <span class="status success">"Through {last_day}"</span>
  } else {
    <span class="status">"Ended {last_day}"</span>
  }
}

pub view ChannelBadge(channel: Channel) {
  <span class="badge"><ChannelIcon channel={channel}/>{channel.label}</span>
}

pub view ChannelIcon(channel: Channel) {
  match channel {
    :website => <Icon name={icons.globe}/>
    :social => <Icon name={icons.at_sign}/>
    :email => <Icon name={icons.mail}/>
    :ads => <Icon name={icons.megaphone}/>
    :print => <Icon name={icons.printer}/>
    :sales => <Icon name={icons.presentation}/>
    :press => <Icon name={icons.newspaper}/>
    :events => <Icon name={icons.ticket}/>
  }
}
