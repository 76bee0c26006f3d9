// The keys and clicks of the field that the host writes topics in.
import test_tabs { css }
import server/scenarios
import ../main { play }
import ../topics { saved_pool }
import ./helpers { three_topics, topic_field }

with scenarios, test_tabs

test "leaving the field enters what's in it, but going to another window doesn't" {
  play(() => {
    (party, tab) = three_topics()
    tab.type(topic_field(), "Four")
    tab.fire_event(topic_field(), "blur")  // The field is still the page's focused element.
    expect saved_pool(party).size == 3

    tab.click(each(css(".pool h2"), "Guests", css(".topic", text: "One")))
    expect saved_pool(party) == ["One", "Two", "Three", "Four"]
  })
}

test "Backspace in the empty field takes back the last topic, unless it's being held down" {
  play(() => {
    (party, tab) = three_topics()
    tab.type(topic_field(), "x")
    tab.key_down("backspace")
    tab.key_repeat("backspace")
    tab.key_up("backspace")
    expect tab.value(topic_field()) == ""

    tab.press("backspace")
    expect tab.value(topic_field()) == "Three"
    tab.press("s")
    tab.press("enter")
    expect saved_pool(party) == ["One", "Two", "Threes"]
  })
}

test "the arrows go through the topics, where Delete removes one and Backspace corrects it" {
  play(() => {
    (party, tab) = three_topics()
    for key in ["left", "left", "right", "right"] { tab.press(key) }
    expect tab.is_focused(topic_field())

    for key in ["left", "left", each("delete", "enter")] { tab.press(key) }
    expect saved_pool(party) == ["One", "Three"] and tab.is_focused(topic_field())
    expect tab.has_text(css(".pool"), "Removed: Two")

    for key in ["left", "home", "left", "backspace"] { tab.press(key) }
    expect tab.value(topic_field()) == "One" and tab.is_focused(topic_field())
  })
}
