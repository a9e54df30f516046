import test_tabs { css }
import server/scenarios
import ./club
import ./drafts { open_ballot }
import ./fixtures { spring }
import ./main { play }
import ./people { invited, secretary }

with scenarios, test_tabs

table screens_for(role: Role) -> [Str] {
  :applicant   => ["/account"]
  :member      => ["/account", "/", "/ballots", "/points"]
  :greenkeeper => ["/account", "/", "/ballots", "/desk", "/desk/new"]
  :secretary   => ["/account", "/", "/ballots", "/points", "/desk", "/desk/new", "/club"]
}

type Club = empty | sample | real

test "each role's screens open without a refusal, in every kind of club" {
  set_time_limit(2m)
  (role, kind) = (Role.all[each(0..Role.all.size)], each(Club.empty, :sample, :real))
  play(() => {
    match kind {
      :empty => {}
      :sample => secretary().send(Server.club.load_sample())
      :real => open_ballot(secretary(), spring())
    }

    (ann, _) = invited("ann", role)
    for screen in screens_for(role) {
      tab = ann.open_tab(screen)
      expect tab.count(css(".shell")) == 1 and not tab.is_visible("Dismiss")
      tab.close()
    }
  })
}
