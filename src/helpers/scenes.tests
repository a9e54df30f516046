// Where scenes begin. `play`, in main.tests, begins with an empty club.
import server/scenarios { TestClient, wait }
import ../main { play }
import ./clients { five_names, greenkeeper, member, secretary, signed_in }
import ./fixtures { autumn, in_september, spring, voting_time }
import ./steps { cast, open_ballot }

// Plays a scene in which the spring ballot is open, as number 1.
pub fn play_spring(scene: fn()) {
  play(() => {
    open_ballot(secretary(), spring())
    scene()
  })
}

pub fn play_autumn(scene: fn()) {
  play(() => {
    open_ballot(secretary(), autumn())
    scene()
  })
}

// The costs are 160 and 270, so 6 September wins, and the credits are 60, 30, 0, 50 and 20.
pub const five_papers: [[(Int, Int)]] = [
  [(7, 60), (21, 40)],
  [(11, 30), (18, 70)],
  [(16, 100)],
  [(8, 50), (22, 50)],
  [(6, 20), (17, 10)],
]

// Plays a scene that begins once the autumn ballot has been counted. It's given the greenkeeper and
// the five members.
pub fn play_counted(scene: fn(TestClient, [TestClient])) {
  play_autumn(() => {
    _ = greenkeeper()
    for i, name in five_names { cast(member(name), 1, in_september(five_papers[i])) }
    wait(voting_time + 1m)
    scene(signed_in("greenkeeper"), five_names.map(name => signed_in(name)))
  })
}
