import tasks
import test_tabs { css, open_tab }
import server/scenarios { anonymous, checkpoint, start, wait }
import ../share/terms { Terms }
import ./account
import ./helpers/clients { id_of, joined, secretary, signed_in }
import ./helpers/fixtures { autumn, in_september, march }
import ./helpers/inbox { all_letters, mailed_code }
import ./helpers/steps { cast, open_ballot }
import ./helpers/tabs { join_by_form, sign_in_by_form }
import ./main { play }
import ./people

test "a mailed link replaces a forgotten password, and works once" with scenarios, test_tabs {
  play(() => {
    (old_session, tab, since) = (joined("ann"), open_tab("/"), checkpoint())
    tab.click("Forgot your password?")
    tab.type("Email", "ann@example.com")
    tab.click("Send a link")
    code = mailed_code("ann", since)

    tab.visit("/reset#{code}")
    tab.type("Password", "another-password")
    tab.click("Set password")
    tab.click("Sign in with it")
    sign_in_by_form(tab, "ann", "another-password")
    expect tab.is_visible("Sign out")
    expect old_session.send(Server.account.me()) fails e and e.kind is :signed_out
    expect anonymous().send(Server.reset.set_password(code, "a-third-password")) fails _
  })
}

// ## Someone who has been invited

// Returns what the screen says once a link has been asked for.
fn ask_for_link(email: Str) -> List<Text> {
  tab = open_tab("/forgot-password")
  tab.type("Email", email)
  tab.click("Send a link")
  said = tab.texts(css("[role=status], .form-error, .field-error"))
  tab.close()
  said
}

fn set_disabled(name: Str, is_disabled: Bool) {
  office = secretary()
  office.send(Server.people.set_disabled(id_of(office, name), is_disabled))
}

// Bo is invited, and then a ballot opens that closes on 15 March. The scene is given the code in
// her invitation, on 2 March.
fn play_invited(scene: fn(Text)) {
  play(() => {
    since = checkpoint()
    secretary().send(Server.people.invite("Bo", "bo@example.com", :member))
    code = mailed_code("bo", since)
    open_ballot(secretary(), Terms { ..autumn(), closes_at: march(15).start_of_day() + 10h })
    wait(24h)
    scene(code)
  })
}

fn wait_for_last_day() { wait(march(14).start_of_day() + 11h - Clock.now()) }

test "someone whose invitation has lapsed gets a new link, and votes" with scenarios, test_tabs {
  was_disabled = each(false, true)
  play_invited(_ => {
    if was_disabled {
      for is_disabled in [true, false] { set_disabled("bo", is_disabled) }
    }

    wait_for_last_day()
    since = checkpoint()
    _ = ask_for_link("bo@example.com")
    tab = open_tab("/reset#{mailed_code("bo", since)}")
    expect all_letters(since)[0].contains("another at https://app.example/forgot-password")
    tab.type("Password", "a-password")
    tab.click("Set password")
    tab.click("Sign in with it")
    sign_in_by_form(tab, "bo", "a-password")
    expect tab.is_visible("100 of 100 points left")
    cast(signed_in("bo"), 1, in_september([(7, 100)]))
  })
}

test "someone who is disabled, or no longer invited, is treated as an unknown address"
    with scenarios, test_tabs {
  is_withdrawn = each(false, true)
  play_invited(first_code => {
    asked = checkpoint()
    _ = ask_for_link("bo@example.com")
    second_code = mailed_code("bo", asked)
    if is_withdrawn {
      secretary().send(Server.people.withdraw(id_of(secretary(), "bo")))
    } else {
      set_disabled("bo", true)
    }

    for code in [first_code, second_code] {
      expect anonymous().send(Server.reset.set_password(code, "a-password")) fails _
    }

    wait_for_last_day()
    since = checkpoint()
    expect ask_for_link("bo@example.com") == ask_for_link("nobody@example.com")
    wait(1m)
    expect all_letters(since).is_empty()
  })
}

test "an invitee who tries to create an account is told how to get a link"
    with scenarios, test_tabs {
  play_invited(_ => {
    wait_for_last_day()
    tab = open_tab("/")
    join_by_form(tab, "bo")
    expect tab.has_text(css(".form-error, .field-error"), "Forgot your password?")
  })
}

type Event = asks | minutes_pass | days_pass | is_disabled_and_enabled | is_invited_again | restart
type Events = List<Event> where it.size <= 6

// The letter promises a week, and the screen one link every ten minutes.
test "whatever has become of her invitation, asking leaves her a link that works" (
  events: Events,
  uses_it_late: Bool,
) with scenarios {
  set_time_limit(2m)
  play(() => {
    inviting = Server.people.invite("Bo", "bo@example.com", :member)
    since = checkpoint()
    secretary().send(inviting)
    var live_link_sent_at: Moment? = Clock.now()
    for event in events + [:asks] {
      wait(20s)
      match event {
        :asks => {
          is_too_soon = live_link_sent_at is some(sent_at) and Clock.now() - sent_at < 10m
          if not is_too_soon { live_link_sent_at = Clock.now() }
          asked = checkpoint()
          anonymous().send(Server.reset.send_link(" Bo@Example.com "))
          wait(20s)
          expect all_letters(asked).size == if is_too_soon { 0 } else { 1 }
        }
        :minutes_pass => wait(6m + 5s)
        :days_pass => wait(100h)
        :is_disabled_and_enabled => {
          for is_disabled in [true, false] { set_disabled("bo", is_disabled) }
          live_link_sent_at = none
        }
        :is_invited_again => {
          secretary().send(inviting)
          live_link_sent_at = Clock.now()
        }
        :restart => start([])
      }
    }

    if uses_it_late { wait(167h) }
    anonymous().send(Server.reset.set_password(mailed_code("bo", since), "a-password"))
    expect signed_in("bo").send(Server.account.me()).role is :member
  })
}

test "of several requests at once, an invitee is sent one link" with scenarios {
  play(() => {
    secretary().send(Server.people.invite("Bo", "bo@example.com", :member))
    wait(11m)
    since = checkpoint()
    simulate(only: [], () => {
      _ = tasks.map_index(3, _ => anonymous().post_call(Server.reset.send_link("bo@example.com")))
      wait(20s)
      expect all_letters(since).size == 1
    })
  })
}
