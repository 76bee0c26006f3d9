// Marks that can't be seen, in names, topics and starters.
import calls { Edit }
import test_tabs { open_tab }
import server/scenarios { anonymous }
import ../account { UserName, saved_name, signed_up, signed_up_as }
import ../guests
import ../main { play }
import ../parties { gather }
import ./helpers { refusals, sign_up_by_form }

with scenarios, test_tabs

test "nobody joins under a name that passes for Bo's, is blank or has a line break, or changes to one" {
  (name, reason) = each(
    ("Bo\u{200d}", "is taken"),
    ("Bo\u{200c}", "is taken"),
    ("Bo\u{e0041}", "is taken"),
    ("Bo\u{0}", "a control character"),
    ("\u{202e}oB", "the direction of writing"),
    ("\u{3164}", "Enter a name"),
    ("\u{0}", "Enter a name"),
    ("One\nTwo", "a line break"),
  )
  play(() => {
    (party, di, wanted) = (gather(), signed_up("Di"), UserName(name))
    signing_up = anonymous().post_call(Server.account.join(wanted, "another", "a-password"))
    if reason == "is taken" {
      expect signed_up_as(name, "yet-another").send(Server.guests.join(party.code)) fails e
        and e.message.contains(reason)
    } else {
      expect signing_up.status() == 400 and signing_up.text_at("message").contains(reason)
    }

    for guest in [copy di, copy party.cy] {
      expect guest.send(Server.guests.join(party.code, wanted)) fails e
        and e.message.contains(reason)
    }

    expect party.cy.send(Server.account.rename(Edit.of("Cy", wanted))) fails e
      and e.message.contains(reason)
    expect party.names() == ["Ann", "Bo", "Cy"] and saved_name(di) == "Di"
  })
}

test "each form says why a name is refused, at its field" {
  play(() => {
    (party, field) = (gather(), "What your friends call you")
    (signing_up, renaming) = (open_tab("/"), party.cy.open_tab("/account"))
    sign_up_by_form(signing_up, "\u{202e}oB", username: "another")
    renaming.type(field, "\u{202e}oB")
    renaming.click("Change name")
    joining = signed_up_as("Bo", "another-bo").open_tab("/join/{party.code}")
    joining.click("Join the party")
    joining.type("Another name", "\u{202e}oB")
    joining.click("Join the party")
    for tab in [signing_up, renaming, joining] {
      expect refusals(tab) == ["A name can't have a mark that changes the direction of writing."]
    }
  })
}

test "Hebrew, Arabic and Persian names are welcome, and kept as they were entered" {
  play(() => {
    party = gather()
    names: List<Text> = ["שרה", "مُحَمَّد", "علی\u{200c}رضا"]
    for number, name in names {
      _ = signed_up_as(name, "guest{number}").send(Server.guests.join(party.code))
    }

    expect party.names()[3..] == names
  })
}
