import calls { Edit }
import test_tabs { BrowserTab, css, open_tab, role }
import server/scenarios {
  Checkpoint, Reply, TestClient, anonymous, as_user, becomes_true, checkpoint, consistently, kill,
  last_as_reply, start, wait,
}
import ./club
import ./helpers/clients { joined, member, post_join, secretary, signed_in }
import ./helpers/fixtures { in_september, voting_time }
import ./helpers/inbox { mailed_code }
import ./helpers/scenes { play_autumn }
import ./helpers/steps { cast, saved_costs, saved_paper }
import ./helpers/tabs { sign_in_by_form }
import ./main { play }
import ./voting

test "signing in takes the right password, which its owner can change" with scenarios, test_tabs {
  play(() => {
    (_, tab) = (joined("ann"), open_tab("/"))
    sign_in_by_form(tab, "ann", "a-wrong-one")
    expect tab.is_visible("Those details don't match an account.")
    sign_in_by_form(tab, "ann", "a-password")
    tab.visit("/account")
    tab.type("Current password", "a-password")
    tab.type("New password", "another-password")
    tab.click("Change password")
    expect tab.is_visible("Your password has been changed.")
  })
}

test "nobody joins without the code that was mailed to their address" with scenarios {
  play(() => {
    since = checkpoint()
    _ = post_join("ann", none)
    expect post_join("bo", mailed_code("ann", since)).contains("That code is wrong")
    expect anonymous().send(Server.account.sign_in("bo@example.com", "a-password")) fails _
  })
}

// ## How long a sign-in lasts

fn shows_paper(tab: BrowserTab) -> Bool { tab.screen().contains("Points on Tuesday 7 September") }

test "signing out hides her points, and ends the sign-in at once" with scenarios, test_tabs {
  play_autumn(() => {
    ann = member("ann")
    cast(ann, 1, in_september([(7, 37)]))
    tab = ann.open_tab("/")
    expect tab.texts(css(".points")) == ["37"]
    tab.click("Sign out")
    expect not shows_paper(tab) and not tab.screen().contains("37")
    expect tab.is_visible(
      "On a shared computer, sign out when you've finished. Otherwise you stay signed in until 30 minutes after you last open a screen or save."
    )
    expect ann.send(Server.voting.latest()) fails e and e.kind is :signed_out
  })
}

test "a page that's left open hides her paper after 30 minutes, and the paper still counts"
    with scenarios, test_tabs {
  set_time_limit(2m)
  is_renamed = each(false, true)
  play_autumn(() => {
    ann = member("ann")
    tab = ann.open_tab("/")
    tab.click("Add points to Tuesday 7 September")
    tab.type("Points on Tuesday 7 September", "37")
    tab.click("Save my paper")
    wait(20m)
    if is_renamed {
      _ = secretary().send(Server.club.rename(Edit.of("The Golf Club", "Links")))
    }

    wait(9m)
    expect tab.texts(css(".points")) == ["37"] and shows_paper(tab)

    wait(2m)
    expect tab.is_visible("Sign in") and not tab.screen().contains("37")
    new_tab = ann.open_tab("/")
    expect new_tab.is_visible("Sign in") and not new_tab.screen().contains("37")

    for it in [tab, new_tab] { it.close() }
    wait(voting_time)
    expect saved_costs() == [37, 0]
  })
}

test "unsaved points are kept for the same member's next sign-in, and for nobody else's"
    with scenarios, test_tabs {
  set_time_limit(5m)
  (next, is_typed) = (each("ann", "bo"), each(false, true))
  play_autumn(() => {
    (ann, _) = (member("ann"), member("bo"))
    cast(ann, 1, in_september([(7, 37)]))
    tab = ann.open_tab("/")
    tab.click("Add points to Monday 6 September")
    if is_typed { tab.type("Points on Monday 6 September", "8") }
    wait(40m)
    expect not shows_paper(tab)

    sign_in_by_form(tab, next, "a-password")
    if next == "ann" {
      tab.click("Save my paper")
      expect saved_paper(signed_in("ann"), 1)
        == in_september([(6, if is_typed { 8 } else { 5 }), (7, 37)])
    } else {
      expect tab.is_visible("100 of 100 points left") and not tab.screen().contains("37")
      expect saved_paper(signed_in("ann"), 1) == in_september([(7, 37)])
    }
  })
}

test "someone who opens a screen every 20 minutes is never signed out" with scenarios, test_tabs {
  set_time_limit(2m)
  play_autumn(() => {
    tab = member("ann").open_tab("/")
    for link in ["Notices", "Your account", "My points", "Ballot", "Ballot", "Notices", "Ballot"] {
      wait(20m)
      tab.click(role(:link, link))
      expect tab.is_visible("Sign out") and not tab.is_visible("Sign in")
    }
  })
}

// Only the first three are Ann opening a screen or saving.
type Happening =
  | follows_link
  | reloads
  | saves
  | presses_a_day
  | tab_is_covered
  | club_is_renamed
  | server_restarts
  | network_drops

type Gap = Int where 1 <= it <= 28
type Happenings = List<(Gap, Happening)> where it.size <= 4

test "whatever else happens, a sign-in lasts just 30 minutes from her last screen or save" (
  happenings: Happenings,
) with scenarios, test_tabs {
  set_time_limit(5m)
  play_autumn(() => {
    ann = member("ann")
    cast(ann, 1, in_september([(7, 37)]))
    tab = ann.open_tab("/")
    tab.set_allowed(:dialogs, true)
    var used_at = Clock.now()
    for i, (minutes, happening) in happenings {
      if Clock.now() + 1m * minutes - used_at > 29m { break }
      wait(1m * minutes)
      match happening {
        :follows_link => {
          for link in ["Notices", "Ballot"] { tab.click(role(:link, link)) }
        }
        :reloads => tab.reload()
        :saves => {
          tab.click("Add points to Monday 6 September")
          tab.click("Save my paper")
        }
        :presses_a_day => tab.click("Add points to Wednesday 8 September")
        :tab_is_covered => {
          tab.hide()
          wait(5s)
          tab.show()
        }
        :club_is_renamed => {
          office = secretary()
          was = office.send(Server.club.about()).name
          _ = office.send(Server.club.rename(Edit.of(was, "Links {i}")))
        }
        :server_restarts => start([])
        :network_drops => {
          tab.set_network(:offline)
          wait(5s)
          tab.set_network(:ok)
        }
      }

      if happening is :follows_link | :reloads | :saves { used_at = Clock.now() }
    }

    wait(used_at + 29m + 45s - Clock.now())
    expect shows_paper(tab)
    wait(75s)
    expect not shows_paper(tab)
    expect ann.send(Server.voting.latest()) fails e and e.kind is :signed_out
  })
}

type CutOff = covered | offline | server_down

test "a page that can't hear from the server hides itself too, and keeps her unsaved points"
    with scenarios, test_tabs {
  set_time_limit(2m)
  how = each(CutOff.covered, :offline, :server_down)
  play_autumn(() => {
    ann = member("ann")
    cast(ann, 1, in_september([(7, 37)]))
    tab = ann.open_tab("/")
    tab.click("Add points to Monday 6 September")
    wait(20m)
    match how {
      :covered => tab.hide()
      :offline => tab.set_network(:offline)
      :server_down => kill()
    }

    wait(9m)
    expect shows_paper(tab)
    wait(2m)
    expect not shows_paper(tab)

    match how {
      :covered => tab.show()
      :offline => tab.set_network(:ok)
      :server_down => start([])
    }

    expect consistently(1m, () => not shows_paper(tab))
    sign_in_by_form(tab, "ann", "a-password")
    tab.click("Save my paper")
    expect saved_paper(signed_in("ann"), 1) == in_september([(6, 5), (7, 37)])
  })
}

test "a page that was cut off comes back with no new sign-in, if that hasn't ended"
    with scenarios, test_tabs {
  set_time_limit(2m)
  play_autumn(() => {
    ann = member("ann")
    tab = ann.open_tab("/")
    wait(20m)
    tab.click("Add points to Monday 6 September")
    tab.click("Save my paper")
    tab.click("Add points to Wednesday 8 September")
    wait(5m)
    tab.set_network(:offline)
    wait(4m)
    expect tab.is_visible("Save my paper")
    wait(2m)
    expect not tab.is_visible("Save my paper") and not tab.screen().contains("Points on")
    expect tab.screen().contains("This page is hidden until it can reach the server")

    wait(4m)
    tab.set_network(:ok)
    wait(1m)
    expect tab.is_visible("Your changes aren't saved yet.") and not tab.is_visible("Sign in")
    expect not tab.screen().contains("This page is hidden")
    expect tab.value("Points on Wednesday 8 September") == "5"
    expect saved_paper(ann, 1) == in_september([(6, 5)])
  })
}

test "Back and Forward open a screen too" with scenarios, test_tabs {
  set_time_limit(2m)
  play_autumn(() => {
    tab = member("ann").open_tab("/")
    tab.click(role(:link, "Notices"))
    wait(20m)
    tab.back()
    wait(20m)
    tab.forward()
    wait(29m)
    expect tab.is_visible("Sign out") and not tab.is_visible("Sign in")
    wait(2m)
    expect tab.is_visible("Sign in")
  })
}

test "pressing days without saving doesn't prolong a sign-in" with scenarios, test_tabs {
  set_time_limit(2m)
  play_autumn(() => {
    tab = member("ann").open_tab("/")
    wait(10m)
    tab.click("Add points to Tuesday 7 September")
    tab.click("Save my paper")
    wait(25m)
    for _ in 0..15 {
      tab.click("Add points to Tuesday 7 September")
      wait(2s)
    }

    wait(4m)
    expect shows_paper(tab)
    wait(90s)
    expect not shows_paper(tab)
  })
}
