import server/scenarios { TestClient, anonymous, as_user }
import ./main { play }

// Returns someone who has an account, and is at no party.
pub fn signed_up(name: Str) -> TestClient { signed_up_as(name, name) }

pub fn signed_up_as(name: Str, username: Str) -> TestClient {
  signing_up = Server.account.join(name, username, "a-password")
  as_user(username).with_login(anonymous().post_call(signing_up))
}

pub fn saved_name(client: TestClient) -> UserName { client.send(Server.account.my_name()) }

// Parts of a username, and whether one may have them.
table Piece | text: Str                          | is_allowed: Bool {
  nothing   | ""                                 | true
  word      | "ann"                              | true
  long      | "abcdefghijklmnopqrstuvwxyz012345" | true
  accent    | "ë"                                | true
  emoji     | "🐘"                               | true
  space     | " "                                | true
  dot       | "."                                | true
  slash     | "/"                                | false
  tab       | "a\tb"                             | false
  invisible | "a\u{200b}b"                       | false
}

test "any sign-up is accepted, or refused at a field that's at fault" (pieces: [Piece; 3])
    with scenarios {
  set_time_limit(2m)
  typed = pieces.map(piece => piece.text).join("")
  is_good_username = pieces.all(piece => piece.is_allowed)
    and typed.trim().size <= 64
    and typed.trim() is not "" | "." | ".." | "ann"

  play(() => {
    _ = signed_up("ann")
    for password in ["short", "password", "a-password"] {
      var at_fault = List<Text>()
      if not is_good_username { at_fault.push("username") }
      if password != "a-password" { at_fault.push("password") }

      reply = anonymous().post_call(Server.account.join("Ann", typed, password))
      expect (reply.status() == 200) == at_fault.is_empty()
      if at_fault.is_empty() { continue }
      expect not reply.text_at("message").contains("mail")
      expect at_fault.has(reply.text_at("field"))
    }
  })
}
