// A name that's taken at a party or won't do, through the page.
import calls { Edit }
import test_tabs { open_tab }
import server/scenarios { anonymous }
import ../account { UserName, saved_name, signed_up, signed_up_as }
import ../guests
import ../main { play }
import ../parties { gather }
import ./helpers { refusals, sign_up_by_form }

with scenarios, test_tabs

const everywhere = "This will be your name at all of your parties."

fn taken(name: Str, party_name: Str = "Supper") -> Text {
  "The name “{name}” is taken at {party_name}. Choose another."
}

// ## A name that's taken

test "a second Sam is told that the name is taken, and joins under another" {
  play(() => {
    (party, sam) = (gather(), signed_up_as("sam", "another-sam"))
    for guest in [copy party.bo, copy party.cy] { guest.send(Server.guests.leave(party.id)) }
    _ = party.new_guest("Sam")
    tab = sam.open_tab("/join/{party.code}")
    expect not tab.is_visible("Another name")
    tab.click("Join the party")
    expect refusals(tab) == [taken("sam")] and party.names() == ["Ann", "Sam"]
    expect tab.is_visible(everywhere) and tab.is_focused("Another name")

    tab.type("Another name", "SAM")
    tab.click("Join the party")
    expect refusals(tab) == [taken("SAM")] and tab.value("Another name") == "SAM"
    expect saved_name(sam) == "sam" and tab.address() == "/join/{party.code}"

    tab.type("Another name", "Sam B")
    tab.click("Join the party")
    expect tab.address() == "/parties/{party.id}" and party.names() == ["Ann", "Sam", "Sam B"]
  })
}

test "a new name that's taken at another of their parties is refused, and they aren't seated" {
  play(() => {
    (party, bo, di) = (gather(), signed_up_as("Bo", "another-bo"), signed_up("Di"))
    brunch = di.send(Server.parties.create("Brunch"))
    _ = bo.send(Server.guests.join(di.send(Server.parties.show(brunch)).code))
    tab = bo.open_tab("/join/{party.code}")
    tab.click("Join the party")
    tab.type("Another name", "di")
    tab.click("Join the party")
    expect refusals(tab) == [taken("di", party_name: "Brunch")]
    expect tab.value("Another name") == "di"
    expect saved_name(bo) == "Bo" and party.names() == ["Ann", "Bo", "Cy"]

    tab.type("Another name", "x".repeat(31))
    tab.click("Join the party")
    expect refusals(tab) == ["Enter a name of up to 30 characters."]
  })
}

test "someone who types the code is asked for another name too, for that code alone" {
  play(() => {
    (party, tab) = (gather(), signed_up_as("Bo", "another-bo").open_tab("/"))
    tab.type("Invitation code", party.code)
    tab.click("Join")
    expect refusals(tab) == [taken("Bo")] and tab.is_visible(everywhere)
    tab.type("Invitation code", "nope")
    expect not tab.is_visible("Another name")

    tab.type("Invitation code", party.code)
    tab.click("Join")
    tab.type("Another name", "Bo B")
    tab.click("Join")
    expect tab.address() == "/parties/{party.id}" and party.names() == ["Ann", "Bo", "Cy", "Bo B"]
  })
}

test "a guest who's sitting out keeps her name, and frees it when she leaves" {
  play(() => {
    party = gather()
    mary_jo = party.new_guest("Mary Jo")
    mary_jo.send(Server.guests.set_sitting_out(party.id, party.guest("Mary Jo").id, true))
    (tab, field) = (party.bo.open_tab("/account"), "What your friends call you")
    tab.type(field, "mary  jo")
    tab.click("Change name")
    expect refusals(tab) == [taken("mary jo")]  // A browser draws the two spaces as one.
    expect tab.value(field) == "mary  jo" and saved_name(party.bo) == "Bo"

    tab.type(field, "BO")
    tab.click("Change name")
    expect refusals(tab).is_empty() and saved_name(party.bo) == "BO"

    mary_jo.send(Server.guests.leave(party.id))
    tab.type(field, "Mary Jo")
    tab.click("Change name")
    expect party.names() == ["Ann", "Mary Jo", "Cy"]

    back = mary_jo.open_tab("/join/{party.code}")
    back.click("Join the party")
    expect refusals(back) == [taken("Mary Jo")] and back.is_visible("Another name")
  })
}

test "a full party says that it's full, whatever the name" {
  play(() => {
    (party, sam) = (gather(), signed_up_as("Sam", "another-sam"))
    for name in ["Sam"] + List.filled_by(8, i => "Guest {i}") { _ = party.new_guest(name) }
    tab = sam.open_tab("/join/{party.code}")
    tab.click("Join the party")
    expect tab.is_visible("That party is full. It has room for 12.")
    expect not tab.is_visible("Another name")
    for name in ["Ann", "Sam B"] {
      expect sam.send(Server.guests.join(party.code, UserName(name))) fails e
        and e.message.contains("is full")
    }

    expect saved_name(sam) == "Sam"
  })
}

// ## Marks that can't be seen

test "nobody joins under a name that passes for Bo's, is blank or has a line break, or changes to one" {
  (name, reason) = each(
    ("Bo\u{200d}", "is taken"),
    ("Bo\u{200c}", "is taken"),
    ("Bo\u{e0041}", "is taken"),
    ("Bo\u{0}", "a control character"),
    ("\u{202e}oB", "the direction of writing"),
    ("\u{3164}", "Enter a name"),
    ("\u{0}", "Enter a name"),
    ("One\nTwo", "a line break"),
  )
  play(() => {
    (party, di, wanted) = (gather(), signed_up("Di"), UserName(name))
    signing_up = anonymous().post_call(Server.account.join(wanted, "another", "a-password"))
    if reason == "is taken" {
      expect signed_up_as(name, "yet-another").send(Server.guests.join(party.code)) fails e
        and e.message.contains(reason)
    } else {
      expect signing_up.status() == 400 and signing_up.text_at("message").contains(reason)
    }

    for guest in [copy di, copy party.cy] {
      expect guest.send(Server.guests.join(party.code, wanted)) fails e
        and e.message.contains(reason)
    }

    expect party.cy.send(Server.account.rename(Edit.of("Cy", wanted))) fails e
      and e.message.contains(reason)
    expect party.names() == ["Ann", "Bo", "Cy"] and saved_name(di) == "Di"
  })
}

test "each form says why a name is refused, at its field" {
  play(() => {
    (party, field) = (gather(), "What your friends call you")
    (signing_up, renaming) = (open_tab("/"), party.cy.open_tab("/account"))
    sign_up_by_form(signing_up, "\u{202e}oB", username: "another")
    renaming.type(field, "\u{202e}oB")
    renaming.click("Change name")
    joining = signed_up_as("Bo", "another-bo").open_tab("/join/{party.code}")
    joining.click("Join the party")
    joining.type("Another name", "\u{202e}oB")
    joining.click("Join the party")
    for tab in [signing_up, renaming, joining] {
      expect refusals(tab) == ["A name can't have a mark that changes the direction of writing."]
    }
  })
}

test "Hebrew, Arabic and Persian names are welcome, and kept as they were entered" {
  play(() => {
    party = gather()
    names: List<Text> = ["שרה", "مُحَمَّد", "علی\u{200c}رضا"]
    for number, name in names {
      _ = signed_up_as(name, "guest{number}").send(Server.guests.join(party.code))
    }

    expect party.names()[3..] == names
  })
}
