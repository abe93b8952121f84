import test_tabs { open_tab, role }

test "the page shows a garden" with test_tabs {
  expect open_tab("/").is_visible(role(:img, "A garden of hanging scraps"))
}
