// What a visitor sees: how the method works, beside the form for signing in.
import icons { Icon }
import ./sign_in { SignInForm }

pub view Welcome() {
  <main class="welcome">
    <section class="night-sky dark">
      <p class="eyebrow"><Icon name={icons.moon_star}/>"Checking the Night Count"</p>
      <h1>"How many people did the count miss?"</h1>
      <ol>
        <li>
          <strong>"Decoys wait along the routes."</strong>
          "They're volunteers, and the counting teams don't know who or where they are."
        </li>
        <li>
          <strong>"Each team sends one total."</strong>
          "It's everyone they saw in their zone, with no names."
        </li>
        <li>
          <strong>"Next morning, each decoy says if they were counted."</strong>
          "If four decoys in five were found, then 80 people seen suggests about 100 were there."
        </li>
      </ol>
    </section>
    <SignInForm/>
  </main>
}
