// What a visitor sees: the idea of the exercise, beside the sign-in form.
import icons { Icon }
import ./sign_in { SignInForm }

pub view Welcome() {
  <main class="welcome">
    <div class="pitch">
      <p class="eyebrow">"Field hospital logistics"</p>
      <p class="headline">"Rewind the Supply Week"</p>
      <ol>
        <li><Icon name={icons.truck}/>"Order week by week, without knowing what's coming."</li>
        <li>
          <Icon name={icons.package_open}/>"See what arrived, what was used and what ran short."
        </li>
        <li><Icon name={icons.rewind}/>"Then go back, just once, to the week you most regret."</li>
      </ol>
    </div>
    <div class="stack">
      <SignInForm/>
      <p class="muted">"No account yet? Ask your instructor for an invitation."</p>
    </div>
  </main>
}
