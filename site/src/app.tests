import test_tabs { css, open_tab }

test "the page opens on the first circle" with test_tabs {
  tab = open_tab("/")
  expect tab.name_of(css(".stage")) == "In counting order: R L B T A P E I K O. Fallen: none."
  expect tab.texts(css(".steps")).join(" ") == "1 2 3 4 5 6 7 8 9 10"
}
