// The example in README.md, step by step.
import test_tabs { BrowserTab, css, open_tab }
import server/scenarios { wait }
import ../main { play }
import ./helpers { sign_up_by_form }

with scenarios, test_tabs

fn follow_link(link: Str, name: Str) -> BrowserTab {
  tab = open_tab(link[link.find_bytes("/join/") else panic("it's an invitation")..], browser: name)
  tab.type("What your friends call you", name)
  tab.type("Username", name)
  tab.type("Password", "a-password")
  tab.click("Create my account")
  tab.click("Join the party")
  tab
}

test "three new players get from an empty server to their first reveal" {
  play(() => {
    ann = open_tab("/")
    sign_up_by_form(ann, "Ann")
    ann.type("Party name", "Supper")
    for button in [
      "Throw a party", "Add topics", "Dinner party", "On to the game", "Copy the link",
    ] {
      ann.click(button)
    }

    link = ann.copied() else panic("the link was copied")
    (bo, cy) = (follow_link(link, "Bo"), follow_link(link, "Cy"))
    wait(2s)
    ann.click("Start the game")
    wait(2s)
    for insider in [ann, bo] {
      insider.click("Peek at the elephant")
      insider.click(css("button.starter:first-child"))
    }

    wait(2s)
    elephant = copy bo.texts(css(".secret"))[0]
    for button in [copy elephant, "Name it for 10", "Say it out loud"] { cy.click(button) }
    wait(2s)
    for tab in [ann, bo, cy] { expect tab.texts(css(".verdict h2")) == [copy elephant] }
    expect ann.is_visible("Cy got it after 1 round! Every player gets 10 peanuts.")
  })
}
