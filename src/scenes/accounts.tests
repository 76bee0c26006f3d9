// Signing up, signing in and out, and someone's own account.
import test_tabs { css, open_tab }
import server/scenarios { wait }
import ../account { signed_up }
import ../main { play }
import ../moves { party_in_play, seen_by }
import ../topics { letters }
import ./helpers { at_party, elephant_topic, sign_in_by_form, sign_up_by_form }

with scenarios, test_tabs

test "signing in takes the right password, which its owner can change" {
  play(() => {
    (_, tab) = (signed_up("Ann"), open_tab("/account"))
    sign_in_by_form(tab, "ann", "a-wrong-one")
    expect tab.is_visible("Those details don't match an account.")
    sign_in_by_form(tab, "ann ", "a-password")
    tab.type("Current password", "a-password")
    tab.type("New password", "another-password")
    tab.click("Change password")
    expect tab.is_visible("Your password has been changed.")

    tab.click("Sign out")
    sign_in_by_form(tab, "ann", "another-password")
    expect tab.has_text(css("h1"), "Hello, Ann")
  })
}

test "a session that's ended from elsewhere hides the game, until they sign in again" {
  play(() => {
    party = party_in_play()
    (tab, starter) = (at_party(party.bo, party), seen_by(party.bo, party).rounds[0].starters[0])
    expect party.bo.post("/_calls/sign_out", "").status() == 204

    // The page may notice by itself first.
    wait(each(0s, 1m))
    if tab.is_visible(starter) { tab.click(starter) }
    expect tab.is_visible("Your session has ended.") and tab.title() == "Sign in again"
    expect not tab.is_visible("Peek at the elephant")

    sign_in_by_form(tab, "Bo", "a-password")
    expect tab.address() == "/parties/{party.id}" and not tab.is_visible("Your session has ended.")
    tab.click("Peek at the elephant")
    expect tab.texts(css(".secret")) == [elephant_topic(party)]
  })
}

test "a username that's taken is refused, and explained" {
  play(() => {
    (_, tab) = (signed_up("Ann"), open_tab("/"))
    sign_up_by_form(tab, "ann")
    expect tab.has_text(css("form"), "That username is taken.")
  })
}

test "a username that won't do is refused at its field, with what it may be" {
  username = each("x".repeat(70), "   ")
  play(() => {
    tab = open_tab("/")
    sign_up_by_form(tab, "Ann", username: username)
    expect not tab.screen().contains("email")
    expect tab.attribute("Username", "aria-invalid") == "true"
    expect tab.has_text(css(".field-error"), "A username is 1 to 64 letters")

    tab.type("Username", each("ann smith", "Zoë"))
    tab.click("Create my account")
    expect tab.has_text(css("h1"), "Hello, Ann")
  })
}

test "someone can change what they're called" {
  play(() => {
    tab = open_tab("/account")
    sign_up_by_form(tab, "Ann")
    tab.type("What your friends call you", "Annie")
    tab.click("Change name")
    tab.visit("/")
    expect tab.has_text(css("h1"), "Hello, Annie")
  })
}
