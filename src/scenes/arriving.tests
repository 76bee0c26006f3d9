// Throwing a party, joining one and managing its guests, through the page.
import test_tabs { BrowserTab, css, open_tab }
import server/scenarios { becomes_true }
import ../account { signed_up }
import ../main { play }
import ../parties { gather }
import ./helpers { sign_up_by_form }

with scenarios, test_tabs

fn guest_names(tab: BrowserTab) -> List<Text> { tab.texts(css(".guests strong")) }

test "a host throws a party, and a new friend follows its link" {
  play(() => {
    host = signed_up("Ann").open_tab("/")
    expect not host.is_visible("Your parties")
    host.type("Party name", "Supper")
    host.click("Throw a party")
    host.click("Guests")
    host.click("Copy the link")
    code = copy host.texts(css(".code"))[0]
    expect (host.copied() else "").ends_with("/join/{code}")

    friend = open_tab("/join/{code}", browser: "phone")
    friend.click("I already have an account")
    sign_up_by_form(friend, "Bo")
    expect friend.is_visible("Ann invites you to") and friend.is_visible("Supper")
    expect friend.is_visible("1 guest so far, and one elephant.")
    friend.click("Join the party")
    friend.click("Guests")
    expect guest_names(friend) == ["Ann", "Bo (you)"]
    expect becomes_true(5s, () => guest_names(host) == ["Ann (you)", "Bo"])
  })
}

test "a wrong code is explained, and the right one lists the party" {
  play(() => {
    (party, tab) = (gather(), signed_up("Di").open_tab("/"))
    tab.type("Invitation code", "nope")
    tab.click("Join")
    expect tab.is_visible("No party has that code. Ask your host for a new one.")
    tab.type("Invitation code", party.code)
    tab.click("Join")
    expect tab.address() == "/parties/{party.id}"
    tab.visit("/")
    expect tab.texts(css(".parties p")) == ["Hosted by Ann · 4 guests"]
  })
}

test "Back skips an invitation that has been accepted, and its link then leads to the party" {
  play(() => {
    (party, tab) = (gather(), signed_up("Di").open_tab("/how-to-play"))
    tab.visit("/join/{party.code}")
    tab.click("Join the party")
    expect tab.address() == "/parties/{party.id}"
    tab.back()
    expect tab.address() == "/how-to-play" and tab.texts(css("h1")) == ["How to play"]

    tab.visit("/join/{party.code}")
    expect tab.is_visible("4 guests so far, and one elephant.")
    tab.click("Back to the party")
    expect tab.address() == "/parties/{party.id}"
    tab.click("Guests")
    expect guest_names(tab) == ["Ann", "Bo", "Cy", "Di (you)"]
  })
}

test "after joining by the code, Back leads to the first screen, with its field empty" {
  play(() => {
    (party, tab) = (gather(), signed_up("Ed").open_tab("/"))
    tab.type("Invitation code", party.code)
    tab.click("Join")
    expect tab.address() == "/parties/{party.id}"
    tab.back()
    expect tab.address() == "/" and tab.value("Invitation code") == ""
  })
}

test "a guest sits out and leaves, and is offered nothing that's the host's" {
  play(() => {
    party = gather()
    tab = party.bo.open_tab("/parties/{party.id}?tab=guests")
    expect not tab.is_visible("Options for Cy")
    tab.click("Options for Bo")
    expect not tab.is_visible("Make them the host")
    tab.click("Sit out from the next game")
    expect tab.is_visible("Sitting out") and party.guest("Bo").is_sitting_out

    tab.click("Party options")
    expect not tab.is_visible("End the party")
    tab.click("Leave the party")
    tab.click("Leave")
    expect tab.address() == "/" and tab.count(css(".parties li")) == 0
  })
}

test "the host removes a guest, who is told, and hands the party to another" {
  play(() => {
    party = gather()
    (ann, bo) = (
      party.ann.open_tab("/parties/{party.id}?tab=guests"),
      party.bo.open_tab("/parties/{party.id}?tab=guests"),
    )
    ann.click("Options for Bo")
    ann.click("Remove from the party")
    ann.click("Remove")
    expect guest_names(ann) == ["Ann (you)", "Cy"]
    expect becomes_true(5s, () => bo.has_text(css("main"), "you aren't on its guest list"))

    ann.click("Options for Cy")
    ann.click("Make them the host")
    ann.click("Hand over")
    expect party.guest("Cy").is_host and not ann.is_visible("Options for Cy")
  })
}

test "the host renames the party, and ends it" {
  play(() => {
    party = gather()
    tab = party.ann.open_tab("/parties/{party.id}?tab=guests")
    tab.click("Party options")
    tab.click("Rename the party")
    tab.type("Party name", "Dinner")
    tab.click("Save")
    expect tab.texts(css("h1")) == ["Dinner"]

    tab.click("Party options")
    tab.click("End the party")
    tab.click("End it")
    expect tab.address() == "/" and tab.count(css(".parties li")) == 0
  })
}
