import test_tabs { BrowserTab, css, open_tab }
import server/scenarios { TestClient, anonymous, as_user }
import ./main { play }

// Returns someone who has an account, and is at no party.
pub fn signed_up(name: Str) -> TestClient { signed_up_as(name, name) }

pub fn signed_up_as(name: Str, username: Str) -> TestClient {
  signing_up = Server.account.join(name, username, "a-password")
  as_user(username).with_login(anonymous().post_call(signing_up))
}

pub fn saved_name(client: TestClient) -> UserName { client.send(Server.account.my_name()) }

pub fn sign_up_by_form(tab: BrowserTab, name: Str, username: Str? = none) {
  tab.click("I'm new here")
  tab.type("What your friends call you", name)
  tab.type("Username", username else name)
  tab.type("Password", "a-password")
  tab.click("Create my account")
}

fn sign_in_by_form(tab: BrowserTab, username: Str, password: Str) {
  tab.type("Username", username)
  tab.type("Password", password)
  tab.click("Sign in")
}

test "signing in takes the right password, which its owner can change" with scenarios, test_tabs {
  play(() => {
    (_, tab) = (signed_up("Ann"), open_tab("/account"))
    sign_in_by_form(tab, "ann", "a-wrong-one")
    expect tab.is_visible("Those details don't match an account.")
    sign_in_by_form(tab, "ann ", "a-password")
    tab.type("Current password", "a-password")
    tab.type("New password", "another-password")
    tab.click("Change password")
    expect tab.is_visible("Your password has been changed.")

    tab.click("Sign out")
    sign_in_by_form(tab, "ann", "another-password")
    expect tab.has_text(css("h1"), "Hello, Ann")
  })
}

test "a username that's taken is refused, and explained" with scenarios, test_tabs {
  play(() => {
    (_, tab) = (signed_up("Ann"), open_tab("/"))
    sign_up_by_form(tab, "ann")
    expect tab.has_text(css("form"), "That username is taken.")
  })
}

test "a username that won't do is refused at its field, with what it may be"
    with scenarios, test_tabs {
  username = each("x".repeat(70), "   ")
  play(() => {
    tab = open_tab("/")
    sign_up_by_form(tab, "Ann", username: username)
    expect not tab.screen().contains("email")
    expect tab.attribute("Username", "aria-invalid") == "true"
    expect tab.has_text(css(".field-error"), "A username is 1 to 64 letters")

    tab.type("Username", each("ann smith", "Zoë"))
    tab.click("Create my account")
    expect tab.has_text(css("h1"), "Hello, Ann")
  })
}

// Parts of a username, and whether one may have them.
table Piece | text: Str                          | is_allowed: Bool {
  nothing   | ""                                 | true
  word      | "ann"                              | true
  long      | "abcdefghijklmnopqrstuvwxyz012345" | true
  accent    | "ë"                                | true
  emoji     | "🐘"                               | true
  space     | " "                                | true
  dot       | "."                                | true
  slash     | "/"                                | false
  tab       | "a\tb"                             | false
  invisible | "a\u{200b}b"                       | false
}

test "any sign-up is accepted, or refused at a field that's at fault" (pieces: [Piece; 3])
    with scenarios {
  set_time_limit(2m)
  typed = pieces.map(piece => piece.text).join("")
  is_good_username = pieces.all(piece => piece.is_allowed)
    and typed.trim().size <= 64
    and typed.trim() is not "" | "." | ".." | "ann"

  play(() => {
    _ = signed_up("ann")
    for password in ["short", "password", "a-password"] {
      var at_fault = List<Text>()
      if not is_good_username { at_fault.push("username") }
      if password != "a-password" { at_fault.push("password") }

      reply = anonymous().post_call(Server.account.join("Ann", typed, password))
      expect (reply.status() == 200) == at_fault.is_empty()
      if at_fault.is_empty() { continue }
      expect not reply.text_at("message").contains("mail")
      expect at_fault.has(reply.text_at("field"))
    }
  })
}

test "someone can change what they're called" with scenarios, test_tabs {
  play(() => {
    tab = open_tab("/account")
    sign_up_by_form(tab, "Ann")
    tab.type("What your friends call you", "Annie")
    tab.click("Change name")
    tab.visit("/")
    expect tab.has_text(css("h1"), "Hello, Annie")
  })
}

test "the rules show what each round is worth" with scenarios, test_tabs {
  play(() => {
    tab = signed_up("Ann").open_tab("/")
    tab.click("How to play")
    expect tab.texts(css(".stats dd")) == ["10", "7", "5", "3", "2", "1"]
  })
}
