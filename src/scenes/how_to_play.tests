// The screen that explains the game.
import test_tabs { css }
import server/scenarios
import ../account { signed_up }
import ../main { play }

with scenarios, test_tabs

test "the rules show what each round is worth" {
  play(() => {
    tab = signed_up("Ann").open_tab("/")
    tab.click("How to play")
    expect tab.texts(css(".stats dd")) == ["10", "7", "5", "3", "2", "1"]
  })
}

test "How to play explains where the starters come from" {
  play(() => {
    tab = signed_up("Di").open_tab("/how-to-play")
    expect tab.has_text(css("main"), "The host can give each topic up to 3 starters of its own")
    expect tab.has_text(css("main"), "four of the eight candidates give one starter each")
  })
}

test "How to play explains going on without someone" {
  play(() => {
    tab = signed_up("Di").open_tab("/how-to-play")
    expect tab.has_text(css("main"), "The host can go on without an insider who has yet to pick")
  })
}
