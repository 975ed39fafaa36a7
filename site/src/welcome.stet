// What a visitor sees in place of any screen that needs an account.
import icons { Icon }
import ./layout { Brand }
import ./sign_in { SignInForm }

pub view Welcome() {
  <main class="welcome">
    <div class="pitch stack">
      <Brand/>
      <p class="headline">"Your words, on your terms."</p>
      <p class="muted">
        "Say what you're happy to be quoted on, where, and for how long. Anything else comes back to you first."
      </p>
      <figure class="card stack">
        <blockquote class="words">
          "It halved our paperwork. " <del>"Setting it up took a month."</del> " I'd buy it again."
        </blockquote>
        <figcaption class="row warning">
          <Icon name={icons.message_circle_question_mark}/>
          "That sentence had to stay, so you'd be asked."
        </figcaption>
      </figure>
    </div>
    <SignInForm/>
  </main>
}
