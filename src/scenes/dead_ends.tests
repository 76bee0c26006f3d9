// An address that leads nowhere.
import test_tabs { css }
import server/scenarios
import ../main { play }
import ../topics { lettered_party }

with scenarios, test_tabs

test "an address or a game that doesn't exist is explained, with a way back" {
  play(() => {
    party = lettered_party()
    tab = party.bo.open_tab("/no-such-place")
    expect tab.is_visible("Well, this is awkward")

    tab.visit("/parties/{party.id}/games/1")
    expect tab.is_visible("Well, this is awkward")
    expect tab.is_visible("This party has had no such game.")
    tab.click("Go to your parties")
    expect tab.texts(css("h1")) == ["Hello, Bo"]
  })
}
