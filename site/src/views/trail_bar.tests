import test_tabs { css, role, wait }
import ../helpers { follow, heading, open_notebook, trail }

with test_tabs

test "each click extends the trail, and a step can be retraced" {
  tab = open_notebook()
  follow(tab, "Tower")
  follow(tab, "Haar")
  expect trail(tab) == ["Fog", "Tower", "Haar"]
  tab.click(css(".trail a", text: "Fog"))
  expect heading(tab) == "Fog" and tab.texts(css(".trail .ahead")) == ["Tower", "Haar"]
  tab.click(css(".backlinks a", text: "Fog bell"))
  expect trail(tab) == ["Fog", "Fog bell"]
}

test "Back and Forward move along the trail, even where a note is on it twice" {
  tab = open_notebook()
  follow(tab, "Tower")
  follow(tab, "Fog")
  tab.back()
  tab.back()
  expect tab.texts(css(".trail .ahead")) == ["Tower", "Fog"]
  tab.forward()
  expect heading(tab) == "Tower"
  tab.forward()
  expect trail(tab) == ["Fog", "Tower", "Fog"] and tab.count(css(".trail .ahead")) == 0
}

test "the trail outlasts a reload, and can be cleared" {
  tab = open_notebook()
  follow(tab, "Tower")
  tab.reload()
  wait(1s)
  expect trail(tab) == ["Fog", "Tower"]
  tab.click("Clear trail")
  expect trail(tab) == ["Tower"] and heading(tab) == "Tower"
}

test "going the same way again keeps the steps ahead, even through a note that was merged" {
  tab = open_notebook()
  follow(tab, "Tower")
  tab.click("Merge")
  tab.click(role(:option, "Words"))
  tab.click("Merge notes")
  follow(tab, "Haar")
  tab.click(css(".trail a", text: "Fog"))
  follow(tab, "Words")
  expect trail(tab) == ["Fog", "Words", "Haar"] and heading(tab) == "Words"
}
