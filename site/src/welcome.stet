// What a visitor sees in place of any screen.
import icons { Icon }
import ./sign_in { SignInForm }

pub view Welcome() {
  <main class="welcome">
    <section class="pitch">
      <Icon name={icons.layers}/>
      <h1>"Audits at Three Levels"</h1>
      <p>
        "One checklist, three pairs of eyes. Find the checks that pass every day, but fail whenever someone senior looks."
      </p>
      <ol>
        <li>"Team leaders" <small>"daily"</small></li>
        <li>"Supervisors" <small>"weekly"</small></li>
        <li>"Managers" <small>"monthly"</small></li>
      </ol>
    </section>
    <SignInForm/>
  </main>
}
