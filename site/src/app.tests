import test_tabs { css, open_tab }

with test_tabs

test "the page opens on a simulated swell, with sets and lulls" {
  tab = open_tab("/")
  expect tab.count(css(".spell.set")) > 0 and tab.count(css(".spell.lull")) > 0
}

test "the settings are kept for the next visit" {
  tab = open_tab("/")
  tab.type("Manageable height", "1250")
  tab.type("Time to get clear", "130")
  tab.reload()
  expect tab.texts(css("output")) == ["1.25 m", "2 min 10 s"]
}

test "another morning has other waves" {
  tab = open_tab("/")
  before = tab.texts(css(".wave"))
  tab.click("Simulate another morning")
  expect tab.texts(css(".wave")) != before
}
