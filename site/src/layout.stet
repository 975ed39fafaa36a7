// What the screens share.
import avatar { Avatar }
import icons { Icon }
import router
import widgets/dialog
import widgets/toasts
import ../../src/account
import ../../src/takedowns
import ./sign_in { SignInAgain }

// Goes around every screen.
pub view Layout(children: view()) {
  <title>"Verbatim"</title>
  if Server.session_ended { <SignInAgain/> }

  // An invisible screen keeps its typing and its scroll position.
  <div class.signed-out={Server.session_ended}>children()</div>
  <dialog.ConfirmDialog/>
  <toasts.ToastList/>

  // The last title wins, and the screen's may be private.
  if Server.session_ended { <title>"Sign in again"</title> }
}

// Goes around the screens that a visitor can open.
pub view VisitorLayout(children: view()) in Layout {
  <main class="flow narrow"><Brand/> children()</main>
}

// Goes around the screens that need an account.
pub view Shell(children: view()) in Layout {
  live name = await Server.account.my_name()
  live is_staff = await Server.account.is_staff()

  task live { await Server.follow_changes() }

  <div class="shell">
    <header>
      <Brand/>
      <nav>
        if @is_staff {
          <StaffLinks/>
        } else {
          <a href="/" aria-current={current("")}><Icon name={icons.book_open}/>"Your words"</a>
          <a href="/give" aria-current={current("give")}>
            <Icon name={icons.pen_line}/>"New statement"
          </a>
        }
      </nav>
      <div class="row">
        <a href="/account" class="button ghost" aria-label="Your account">
          <Avatar name={@name}/>
          <span class="own-name">{@name}</span>
        </a>
        <button class="ghost" on.click={Server.sign_out("/")}>"Sign out"</button>
      </div>
    </header>
    <main class="flow">children()</main>
  </div>
}

view StaffLinks() {
  live due = Server.takedowns.due()

  <a href="/" aria-current={current("")}><Icon name={icons.gauge}/>"Overview"</a>
  <a href="/statements" aria-current={current("statements")}>
    <Icon name={icons.book_open}/>"Statements"
  </a>
  <a href="/uses" aria-current={current("uses")}><Icon name={icons.text_quote}/>"Uses"</a>
  <a href="/takedowns" aria-current={current("takedowns")}>
    <Icon name={icons.list_checks}/>
    "Takedowns"
    if @due is some(due) and not due.is_empty() { <span class="badge danger">{due.size}</span> }
  </a>
  <a href="/people" aria-current={current("people")}><Icon name={icons.users}/>"People"</a>
}

fn current(section: Str) -> Literal? {
  if (router.segments().first() else "") == section { "page" } else { none }
}

pub view Brand() {
  <a class="brand" href="/"><Icon name={icons.quote}/>"Verbatim"</a>
}

// An input and its label. If what's typed is refused, Stet puts the reason after the label, inside
// the div.
pub view Field(label: Str, ...input) {<div><label>{label} <input .../></label></div>}
