// Signing in and joining. Either one loads the page afresh, at the same address.
import calls
import icons { Icon }
import router
import web
import ../../share/signing_in { idle_limit }
import ../../src/account
import ./layout { Field }

pub view Welcome() {
  <main class="welcome">
    <div class="pitch">
      <Icon name={icons.land_plot}/>
      <h1>"Greens Aeration Ballot"</h1>
      <p>"The greens have to be aerated. Have your say in when."</p>
      <ol>
        <li>"The head greenkeeper posts the dates that his crew can manage."</li>
        <li>"You put points, in secret, on the days that you most want to play."</li>
        <li>
          "The date that spoils the fewest points wins. If it spoils yours, you get them back next time."
        </li>
      </ol>
    </div>
    <SignInForm/>
  </main>
}

view SignInForm() {
  var is_joining = false

  <div class="card stack sign-in">
    <h2>
      if @is_joining { "Apply to join" } else { "Members' entrance" }
    </h2>
    if @is_joining {
      <JoinForm/>
    } else {
      <form on.submit={await Server.account.sign_in(form)}>
        <Field label="Email" name="email" type="email" required autocomplete="username"/>
        <Field
          label="Password"
          name="password"
          type="password"
          required
          autocomplete="current-password"
        />
        <button class="primary">"Sign in"</button>
        // This loads a new page, so that SignInAgain doesn't stay over it.
        <a href="/forgot-password" rel="external">"Forgot your password?"</a>
      </form>
    }
    <button on.click={@is_joining = not @is_joining}>
      if @is_joining { "Back" } else { "Create an account" }
    </button>
    <small class="muted">
      "On a shared computer, sign out when you've finished. Otherwise you stay signed in until {idle_limit.ms() / 1m.ms()} minutes after you last open a screen or save."
    </small>
  </div>
}

// The server first answers by mailing a code. The form is then sent again with that.
view JoinForm() {
  var needs_code = false

  action join(name: account.UserName, email: Text, password: Text, code: Text?) {
    skip if running

    await Server.account.join(name, email, password, code) catch error {
      if error.kind is :uncertain and code is not none {
        fail calls.invalid("Your account may have been created. If you can't sign in, try again.")
      }

      fail error
    }

    if code is none { @needs_code = true }
  }

  <form on.submit={join(form)}>
    <Field
      label="Email"
      name="email"
      type="email"
      required
      readonly={@needs_code}
      autocomplete="username"
      autofocus
    />
    <Field label="Name" name="name" required autocomplete="name"/>
    <Field label="Password" name="password" type="password" required autocomplete="new-password"/>
    <fieldset name="code">
      if @needs_code {
        <p role="status">"We've emailed you a code."</p>
        <Field label="Code" name="code" required autocomplete="one-time-code" autofocus/>
      }
    </fieldset>
    <button class="primary">"Join"</button>
  </form>
}

// For a session that ends while a screen is open. The same member signs in with no reload.
pub view SignInAgain() {
  // Escape does nothing, since there's no screen to go back to.
  <dialog aria-label="Sign in again" class="sign-in-again" on.cancel={}>
    <SignInForm/>

    // This follows the form so that it doesn't get the focus, where a typed space would press it.
    <div class="row">
      <p>"Your session has ended."</p>
      <button class="end" on.click={Nav.reload()}>"Continue as a visitor"</button>
    </div>
  </dialog>
}

// A tab that's covered, or cut off from the server, isn't told when its sign-in ends. So once a
// screen has been open for long enough, this keeps asking.
pub helper sign_in_check() {
  var had_no_answer = false
  pub live is_unanswered = @had_no_answer

  task keep_asking {
    restart on router.url, Server.session_ended

    if Server.session_ended {
      @had_no_answer = false
      return
    }

    // This goes by the clock, since a sleep stops while the computer does.
    may_end_at = Clock.now() + idle_limit
    loop {
      if @had_no_answer or Clock.now() >= may_end_at {
        @had_no_answer = not await is_still_signed_in()
      }

      await wait_until_untouched()
    }
  }

  // Stet doesn't count Back or Forward as use of the sign-in, but it does count fetching a screen.
  task count_going_back {
    run while router.arrival is :back_forward and not Server.session_ended
    restart on router.url

    _ = await web.send("/account")
  }
}

// A request that came just after a press would prolong the sign-in.
fn wait_until_untouched() {
  while await race(
    () => {
      _ = await Window.wait_for_input(false)
      true
    },
    () => {
      await sleep(15s)
      false
    },
  ) {}
}

fn is_still_signed_in() -> Bool {
  await race(
    () => {
      _ = await Server.account.me() catch _ { return false }
      true
    },
    () => {
      await sleep(15s)
      false
    },
  )
}

pub view CutOff() {
  <dialog aria-label="No connection" class="sign-in-again" on.cancel={}>
    <p>
      "This page is hidden until it can reach the server, as your sign-in may have ended. Leave it open to keep anything that you haven't saved."
    </p>
  </dialog>
}
