// Watches for the end of a sign-in, and covers the screen once it has ended or may have.
import router
import web
import ../../share/signing_in { idle_limit }
import ../../src/account
import ./sign_in { SignInForm }

// A request that came just after a press would prolong the sign-in, so the page only asks about it
// once nobody has touched anything for this long. That spaces the questions out too.
const quiet_before_asking = 15s

const time_to_answer = 15s

// A tab that's covered, or cut off from the server, isn't told when its sign-in ends. So once a
// screen has been open for long enough, this keeps asking.
pub helper sign_in_watch() {
  // True while the sign-in may have ended, and the server hasn't said either way.
  pub var is_in_doubt = false

  task keep_asking {
    restart on router.url, Server.session_ended

    if Server.session_ended {
      @is_in_doubt = false
      return
    }

    // This goes by the clock, since a sleep stops while the computer does.
    may_end_at = Clock.now() + idle_limit
    loop {
      if @is_in_doubt or Clock.now() >= may_end_at {
        @is_in_doubt = not await server_confirms_sign_in()
      }

      await wait_until_untouched()
    }
  }

  // Stet doesn't count Back or Forward as use of the sign-in, but it does count fetching a screen.
  task count_going_back {
    run while router.arrival is :back_forward and not Server.session_ended
    restart on router.url

    _ = await web.send("/account")
  }
}

// Returns false for a refusal or for no answer. If the refusal is that the sign-in has ended, Stet
// sets `Server.session_ended`, which settles the doubt.
fn server_confirms_sign_in() -> Bool {
  await succeeds_within(time_to_answer, () => {
    _ = await Server.account.me() catch _ { return false }
    true
  })
}

fn wait_until_untouched() {
  loop {
    was_touched = await succeeds_within(quiet_before_asking, () => {
      _ = await Window.wait_for_input(false)
      true
    })

    if not was_touched { return }
  }
}

// Returns what `attempt` does, or false if the time runs out first.
fn succeeds_within(time: Duration, attempt: concurrent fn() -> Bool) -> Bool {
  await race(attempt, () => {
    await sleep(time)
    false
  })
}

// For a session that ends while a screen is open. The same member signs in with no reload.
pub view SignInAgain() {
  // Escape does nothing, since there's no screen to go back to.
  <dialog aria-label="Sign in again" class="cover" on.cancel={}>
    <SignInForm/>

    // This follows the form so that it doesn't get the focus, where a typed space would press it.
    <div class="row">
      <p>"Your session has ended."</p>
      <button class="end" on.click={Nav.reload()}>"Continue as a visitor"</button>
    </div>
  </dialog>
}

// For a sign-in that's in doubt.
pub view CutOff() {
  <dialog aria-label="No connection" class="cover" on.cancel={}>
    <p>
      "This page is hidden until it can reach the server, as your sign-in may have ended. Leave it open to keep anything that you haven't saved."
    </p>
  </dialog>
}
