// Signing in and joining. Either one loads the page afresh, at the same address.
import calls
import icons { Icon }
import ../../share/signing_in { idle_limit }
import ../../src/account
import ./layout { Field }

pub view Welcome() {
  <main class="welcome">
    <div class="pitch">
      <Icon name={icons.land_plot}/>
      <h1>"Greens Aeration Ballot"</h1>
      <p>"The greens have to be aerated. Have your say in when."</p>
      <ol>
        <li>"The head greenkeeper posts the dates that his crew can manage."</li>
        <li>"You put points, in secret, on the days that you most want to play."</li>
        <li>
          "The date that spoils the fewest points wins. If it spoils yours, you get them back next time."
        </li>
      </ol>
    </div>
    <SignInForm/>
  </main>
}

pub view SignInForm() {
  var is_joining = false

  <div class="card stack sign-in">
    <h2>
      if @is_joining { "Apply to join" } else { "Members' entrance" }
    </h2>
    if @is_joining {
      <JoinForm/>
    } else {
      <form on.submit={await Server.account.sign_in(form)}>
        <Field label="Email" name="email" type="email" required autocomplete="username"/>
        <Field
          label="Password"
          name="password"
          type="password"
          required
          autocomplete="current-password"
        />
        <button class="primary">"Sign in"</button>
        // This loads a new page, so that SignInAgain doesn't stay over it.
        <a href="/forgot-password" rel="external">"Forgot your password?"</a>
      </form>
    }
    <button on.click={@is_joining = not @is_joining}>
      if @is_joining { "Back" } else { "Create an account" }
    </button>
    <small class="muted">
      "On a shared computer, sign out when you've finished. Otherwise you stay signed in until {idle_limit.ms() / 1m.ms()} minutes after you last open a screen or save."
    </small>
  </div>
}

// The server first answers by mailing a code. The form is then sent again with that.
view JoinForm() {
  var needs_code = false

  action join(name: account.UserName, email: Text, password: Text, code: Text?) {
    skip if running

    await Server.account.join(name, email, password, code) catch error {
      if error.kind is :uncertain and code is not none {
        fail calls.invalid("Your account may have been created. If you can't sign in, try again.")
      }

      fail error
    }

    if code is none { @needs_code = true }
  }

  <form on.submit={join(form)}>
    <Field
      label="Email"
      name="email"
      type="email"
      required
      readonly={@needs_code}
      autocomplete="username"
      autofocus
    />
    <Field label="Name" name="name" required autocomplete="name"/>
    <Field label="Password" name="password" type="password" required autocomplete="new-password"/>
    <fieldset name="code">
      if @needs_code {
        <p role="status">"We've emailed you a code."</p>
        <Field label="Code" name="code" required autocomplete="one-time-code" autofocus/>
      }
    </fieldset>
    <button class="primary">"Join"</button>
  </form>
}
