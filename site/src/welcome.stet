// What a visitor sees in place of any screen that needs an account.
import icons { Icon }
import ./sign_in { SignInForm }

pub view Welcome() {
  <main class="welcome">
    <div class="stack">
      <h1><Icon name={icons.pen_tool}/>"Field Book in Ink"</h1>
      <p class="lead">
        "Level the loop, and write down what you read. You'll learn how closely it closes when you've signed for it."
      </p>
      <div class="specimen" aria-hidden="true">
        <p>
          <span>"BM 14 → Lychgate"</span>
          <span class="ink">"2100"</span>
          <span class="ink">"848"</span>
        </p>
        <p>
          <span>"Lychgate → Sluice"</span>
          <span class="ink">"530"</span>
          <span><del class="ink">"2041"</del><span class="ink">"2407"</span></span>
        </p>
        <p>
          <span>"Sluice → BM 14"</span>
          <span class="ink">"1726"</span>
          <span class="ink">"1100"</span>
        </p>
        <p>
          <span class="signature">"A. Trainee"</span>
          <span class="badge success">"Closes at +1 mm"</span>
        </p>
      </div>
    </div>
    <SignInForm/>
  </main>
}
