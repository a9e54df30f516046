// The people in a scene. Each is a client who's signed in. `Server.FILE.NAME(…)` makes the call
// that the page would, and a client's `send` returns its result, or fails as it would on the page.
// `post_call` returns the whole reply.
import server/scenarios { Reply, TestClient, anonymous, as_user, checkpoint, wait }
import ../account
import ../people
import ../reset
import ../roles { Role }
import ./inbox { mailed_code }

pub fn secretary() -> TestClient { signed_in("secretary") }
pub fn greenkeeper() -> TestClient { invited("greenkeeper", :greenkeeper).0 }
pub fn member(name: Str) -> TestClient { invited(name).0 }

pub const five_names: [Str] = ["ann", "bo", "cy", "di", "ed"]

pub fn five_members() -> List<TestClient> { five_names.map(name => member(name)) }

// Returns someone whom the secretary has invited, and their account's id.
pub fn invited(name: Str, role: Role = :member) -> (TestClient, Text) {
  (office, since) = (secretary(), checkpoint())
  office.send(Server.people.invite(name, "{name}@example.com", role))
  anonymous().send(Server.reset.set_password(mailed_code(name, since), "a-password"))
  (signed_in(name), id_of(office, name))
}

pub fn id_of(staff: TestClient, name: Str) -> Text {
  everyone = staff.send(Server.people.list())
  copy (everyone.first_where(it => it.email == "{name}@example.com") else panic("not listed")).id
}

// Returns an applicant, who has joined without an invitation.
pub fn joined(name: Str) -> TestClient {
  since = checkpoint()
  _ = post_join(name, none)
  as_user(name).with_login(post_join(name, mailed_code(name, since)))
}

pub fn post_join(name: Str, code: Text?) -> Reply {
  anonymous().post_call(Server.account.join(name, "{name}@example.com", "a-password", code))
}

// The settings in `play` add a secretary, who is `signed_in("secretary")`.
pub fn signed_in(name: Str) -> TestClient {
  signing_in = Server.account.sign_in("{name}@example.com", "a-password")
  as_user(name).with_login(anonymous().post_call(signing_in))
}

// Lets time pass, while these people open a screen often enough to stay signed in.
pub fn wait_signed_in(time: Duration, people: [TestClient]) {
  end = Clock.now() + time
  while Clock.now() < end {
    for person in people { _ = person.send(Server.account.me()) }
    wait(min(end - Clock.now(), 29m), jumps: 1)
  }
}
