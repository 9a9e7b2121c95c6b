// What a visitor sees in place of any screen that needs an account.
import icons { Icon }
import ./sign_in { SignInForm }

pub view Welcome() {
  <main class="welcome">
    <div class="pitch">
      <div class="school" aria-hidden="true">
        for step in 1..=4 {
          <Icon name={icons.fish} style.font-size="{step * 14 + 8}px"/>
        }
      </div>
      <h1>"Feed that follows the fish"</h1>
      <p>
        "Order once for each cage. Every Monday the boat brings the sacks that your tilapia need that week, in the pellet size that they've grown into."
      </p>
      <ol>
        <li>"Enter the stocking date and the fish count."</li>
        <li>"Report losses as they happen."</li>
        <li>"Keep your opened sacks. We count what's left in them."</li>
      </ol>
    </div>
    <SignInForm/>
  </main>
}
