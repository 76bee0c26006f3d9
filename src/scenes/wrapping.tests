// Whatever people write wraps, and can be read in full.
import test_tabs { BrowserTab, css }
import server/scenarios { wait }
import ../account { joined }
import ../guests
import ../main { play }
import ../moves { start_game }
import ../parties { gather }
import ../scores { finish_game }
import ../topics { give, letters }
import ./playing { at_party }

with scenarios, test_tabs

test "starters with long words stay in their buttons, and a long name stays in the scores" {
  set_time_limit(2m)
  play(() => {
    (party, name) = (gather(), "W".repeat(30))
    starters: List<Text> = [
      "Seen #ThrowbackThursdayWeddingEditionForever?",
      "Did you have a nice time at the wedding last week?".replace(" ", "\u{a0}"),
      "W".repeat(80),
      "Tea?",
    ]
    party.ann.send(Server.topics.change(party.id, letters, []))
    for position, starter in starters { give(party, letters[position], [copy starter]) }
    latecomer = joined(name)
    _ = latecomer.send(Server.guests.join(party.code))
    start_game(party, name)

    bo = at_party(party.bo, party)
    bo.resize(each(390, 1100), 800)
    expect bo.texts(css("button.starter")).map(text => text.replace("\u{a0}", " ")).sorted()
      == starters.map(text => text.replace("\u{a0}", " ")).sorted()
    expect not bo.overflows_horizontally(css("button.starter"))
    expect not bo.overflows_horizontally(css("html"))

    finish_game(party, latecomer, [copy party.ann, copy party.bo, copy party.cy], 1, true)
    wait(2s)
    bo.click("Scores")
    expect bo.texts(css(".stats dd")).has(name)
    expect not bo.overflows_horizontally(css(".stats dd"))
    expect not bo.overflows_horizontally(css("html"))
  })
}
