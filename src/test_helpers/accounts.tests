// The people in a scene. Each has the address `email_of` their name, or of their `login` if they're
// given one, and the password "a-password".
//
// `Server.FILE.NAME(…)` makes the call that the page would. A client's `send` sends it and returns
// the result, or fails as it would on the page. `post_call` returns the whole reply.
import test_tabs { BrowserTab }
import server/scenarios {
  anonymous, as_user, becomes_true, Checkpoint, checkpoint, last_as_reply, TestClient,
}
import ../../share/roles { Role }
import ../account
import ../people
import ../reset

// Returns someone whom the admin has invited, and who has accepted and signed in.
pub fn joined(name: Str, role: Role = :trainee, login: Str? = none) -> TestClient {
  joined_with_id(name, role, login).0
}

pub fn instructor(name: Str = "Ida") -> TestClient { joined(name, :instructor) }

pub fn joined_with_id(name: Str, role: Role = :trainee, login: Str? = none) -> (TestClient, Text) {
  (code, id) = invite_only(signed_in("admin"), name, role, login)
  anonymous().send(Server.reset.set_password(code, "a-password"))
  (signed_in(login else name), id)
}

// Leaves their invitation waiting. Returns the code in its link, and their account's id.
pub fn invite_only(
  staff: TestClient,
  name: Str,
  role: Role = :trainee,
  login: Str? = none,
) -> (Text, Text) {
  (known_as, since) = (login else name, checkpoint())
  staff.send(Server.people.invite(name, email_of(known_as), role))
  (mailed_code(known_as, since), id_of(staff, known_as))
}

// The settings in `play` add an admin, who is `signed_in("admin")`.
pub fn signed_in(name: Str) -> TestClient {
  signing_in = Server.account.sign_in(email_of(name), "a-password")
  as_user(name).with_login(anonymous().post_call(signing_in))
}

pub fn sign_in_by_form(tab: BrowserTab, name: Str, password: Str) {
  tab.type("Email", email_of(name))
  tab.type("Password", password)
  tab.click("Sign in")
}

pub fn id_of(staff: TestClient, name: Str) -> Text {
  everyone = staff.send(Server.people.list())
  copy (everyone.first_where(it => it.email == email_of(name)) else panic("not listed")).id
}

pub fn email_of(name: Str) -> Text { "{name.lower_ascii().replace(" ", ".")}@example.com" }

// Returns the code that ends the link in the newest mail to them.
pub fn mailed_code(name: Str, since: Checkpoint) -> Text {
  to_them: Text = "MAIL {email_of(name)}"
  expect becomes_true(20s, () => not since.outgoing_calls(to_them).is_empty())
  line = copy last_as_reply(since.outgoing_calls(to_them)).body.lines()[0]
  Text(line.cut('#').1 else panic("the mail has no link"))
}

// ## Addresses that the site won't mail

pub const unmailable: List<Text> = [
  "tim@example-.com",
  "tim@-example.com",
  "tim@example.com-",
  "t%m@example.com",
  "。@example.com",
  "tim@{"a".repeat(64)}.com",
]

pub const cannot_mail = "This site can't send mail to that address."

pub fn with_uma(address: Str) -> Text { "Tim, {address}\nUma, uma@example.com" }

pub fn invitees(admin: TestClient) -> Int {
  admin.send(Server.people.list()).count(it => it.is_invited)
}
