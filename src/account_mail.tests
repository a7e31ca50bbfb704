// Nobody is invited at an address that the site won't mail.
import server/scenarios { checkpoint, wait }
import ../share/roles { Role }
import ./enrolment
import ./main { play }
import ./people
import ./test_helpers/accounts { cannot_mail, invitees, signed_in, unmailable, with_uma }
import ./test_helpers/courses { class_of }

with scenarios

test "an invitation to an address that the site won't mail is refused" {
  (address, role) = (each(unmailable), each(Role.trainee, Role.admin))
  play(() => {
    admin = signed_in("admin")
    expect admin.send(Server.people.invite("Tim", address, role)) fails e
      and e.message == cannot_mail
    expect invitees(admin) == 0
  })
}

test "an unusual address that the site will mail is invited and mailed" {
  address = each(
    "tim@my-site.example.com",
    "o'neil@example.com",
    "tim+spring@example.com",
    "tim@{"a".repeat(63)}.com",
  )
  play(() => {
    admin = signed_in("admin")
    (id, since) = (class_of(admin, "Spring", []), checkpoint())
    expect admin.send(Server.enrolment.add(id, with_uma(address))).invited == 2
    wait(1m)
    for to in [address, "uma@example.com"] { expect since.outgoing_calls("MAIL {to}").size == 1 }
  })
}

// ## Any address

table Piece  | text: Str {
  letter     | "a"
  capital    | "B"
  digit      | "1"
  dot        | "."
  hyphen     | "-"
  plus       | "+"
  apostrophe | "'"
  percent    | "%"
  bang       | "!"
  slash      | "/"
  encoded    | "=?"
  accent     | "é"
  wide_dot   | "。"
  long       | "cccccccccccccccccccccccccccccccc"
}

type Part = List<Piece> where it.size <= 3
data Drawn { local: Part, domain: Part, is_pasted: Bool }

fn spelled(part: Part, usual: Str) -> Text {
  if part.is_empty() { usual } else { part.map(piece => piece.text).join("") }
}

// This knows nothing of what makes an address good. It only counts what reaches the relay.
test "whoever is invited is mailed, and any other address is refused" (addresses: List<Drawn>) {
  set_time_limit(2m)
  play(() => {
    admin = signed_in("admin")
    id = class_of(admin, "Spring", [])
    for i, it in addresses {
      (address, since) =
        ("{spelled(it.local, "tim")}@{spelled(it.domain, "a")}.n{i}.com", checkpoint())
      before = invitees(admin)
      reply = if it.is_pasted {
        admin.post_call(Server.enrolment.add(id, "Tim, {address}"))
      } else {
        admin.post_call(Server.people.invite("Tim", address, :trainee))
      }

      wait(10s)
      (invited, mailed) = (invitees(admin) - before, since.outgoing_calls("MAIL").size)
      expect (reply.status(), invited, mailed) is (200, 1, 1) | (400, 0, 0)
    }
  })
}
