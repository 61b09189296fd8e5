// Where scenes get their users. Everyone's password is "a-password".
import server/scenarios {
  Checkpoint, TestClient, anonymous, as_user, becomes_true, checkpoint, last_as_reply,
}
import ../account
import ../people
import ../reset
import ../roles { Role }

// The settings in `play` add the quality lead, who is `signed_in("lead")`.
pub fn signed_in(name: Str) -> TestClient {
  signing_in = Server.account.sign_in("{name}@example.com", "a-password")
  as_user(name).with_login(anonymous().post_call(signing_in))
}

// Returns the code in the newest mail to them, which starts with a link that ends in it.
pub fn mailed_code(name: Str, since: Checkpoint) -> Text {
  to_them: Text = "MAIL {name.lower_ascii()}@example.com"
  expect becomes_true(20s, () => not since.outgoing_calls(to_them).is_empty())
  line = copy last_as_reply(since.outgoing_calls(to_them)).body.lines()[0]
  Text(line.cut('#').1 else line)
}

// Returns the code in their link. Their address begins with `mailbox`, or else their first name.
pub fn invite(lead: TestClient, name: Str, role: Role = :trainer, mailbox: Text? = none) -> Text {
  (to, since) = (mailbox else name.cut(' ').0.lower_ascii(), checkpoint())
  lead.send(Server.people.invite(name, "{to}@example.com", role))
  mailed_code(to, since)
}

// Follows the link, and returns whether it worked.
pub fn accepts(code: Str) -> Bool {
  anonymous().send(Server.reset.set_password(code, "a-password")) catch e {
    expect e.code == "bad-link"
    return false
  }

  true
}

// Returns someone whom the quality lead has invited, and who has signed in.
pub fn invited(name: Str, role: Role = :trainer) -> TestClient {
  expect accepts(invite(signed_in("lead"), name, role))
  signed_in(name)
}

pub fn id_of(lead: TestClient, name: Str) -> Text {
  everyone = lead.send(Server.people.list())
  copy (everyone.first_where(it => it.email == "{name}@example.com") else panic("not listed")).id
}
