import calls { Edit }
import test_tabs { css }
import server/scenarios { anonymous, checkpoint, wait }
import ../share/terms { Terms }
import ./ballots
import ./club
import ./helpers/clients { invited, secretary, signed_in, wait_signed_in }
import ./helpers/fixtures { september, spring, voting_time }
import ./helpers/inbox { mailed_code }
import ./helpers/steps { amend, drafted, open_ballot, starting }
import ./main { play }
import ./people
import ./reset

with scenarios, test_tabs

table screens_for(role: Role) -> [Str] {
  :applicant   => ["/account"]
  :member      => ["/account", "/", "/ballots", "/points"]
  :greenkeeper => ["/account", "/", "/ballots", "/desk", "/desk/new"]
  :secretary   => ["/account", "/", "/ballots", "/points", "/desk", "/desk/new", "/club"]
}

type Club = empty | sample | real

test "each role's screens open without a refusal, in every kind of club" {
  set_time_limit(2m)
  (role, kind) = (Role.all[each(0..Role.all.size)], each(Club.empty, :sample, :real))
  play(() => {
    match kind {
      :empty => {}
      :sample => secretary().send(Server.club.load_sample())
      :real => open_ballot(secretary(), spring())
    }

    (ann, _) = invited("ann", role)
    for screen in screens_for(role) {
      tab = ann.open_tab(screen)
      expect tab.count(css(".shell")) == 1 and not tab.is_visible("Dismiss")
      tab.close()
    }
  })
}

test "every screen fits a phone, with each text that people write as one word of its full length" {
  set_time_limit(2m)
  play(() => {
    office = secretary()
    _ = office.send(Server.club.rename(Edit.of("The Golf Club", "W".repeat(60))))
    terms = Terms { ..spring(), title: "W".repeat(80), note: "W".repeat(600) }
    open_ballot(office, terms)
    office.send(Server.ballots.withdraw(1, "W".repeat(300)))
    open_ballot(office, terms)
    wait_signed_in(voting_time, [office])
    amend(office, starting(september(22), days: 42), reason: "W".repeat(300), number: 2)
    open_ballot(office, Terms { ..terms, closes_at: Clock.now() + voting_time })
    _ = drafted(office, terms)

    since = checkpoint()
    office.send(Server.people.invite("W".repeat(100), "ann@example.com", :secretary))
    anonymous().send(Server.reset.set_password(mailed_code("ann", since), "a-password"))
    tab = signed_in("ann").open_tab("/")
    tab.resize(360, 740)
    for screen in screens_for(:secretary) + ["/ballots/1", "/ballots/2", "/ballots/2/amend"] {
      tab.visit(screen)
      expect not tab.overflows_horizontally(css("html"))
    }
  })
}
