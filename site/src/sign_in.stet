// Signing in, which loads the page afresh at the same address.
import ../../src/account
import ./drawings { Piece, TubDrawing }
import ./layout { Field }

pub view Welcome() {
  <div class="welcome stack">
    <TubDrawing color={:green} mark="Hi" is_flagged={false}>
      <Piece shape={:cup} color={:orange}/>
      <Piece shape={:tray} color={:black}/>
      <Piece shape={:pouch} color={:purple}/>
      <Piece shape={:bottle} color={:blue}/>
    </TubDrawing>
    <hgroup>
      <h1>"Sample Kit Library"</h1>
      <p>
        "Borrow a tub of real packaging for your new sorters, with an answer card that's up to date."
      </p>
    </hgroup>
  </div>
  <SignInForm/>
}

view SignInForm() {
  <form class="card sign-in" on.submit={await Server.account.sign_in(form)}>
    <Field label="Email" name="email" type="email" required autocomplete="username"/>
    <Field
      label="Password"
      name="password"
      type="password"
      required
      autocomplete="current-password"
    />
    <button class="primary">"Sign in"</button>
    // This loads a new page, so that SignInAgain doesn't stay over it.
    <a href="/forgot-password" rel="external">"Forgot your password?"</a>
    <p class="muted">"New here? Ask the quality lead to invite you."</p>
  </form>
}

// For a session that ends while a screen is open. The same member signs in with no reload.
pub view SignInAgain() {
  // Escape does nothing, since there's no screen to go back to.
  <dialog aria-label="Sign in again" class="sign-in-again" on.cancel={}>
    <SignInForm/>

    // This follows the form so that it doesn't get the focus, where a typed space would press it.
    <div class="row">
      <p>"Your session has ended."</p>
      <button class="end" on.click={Nav.reload()}>"Continue as a visitor"</button>
    </div>
  </dialog>
}
