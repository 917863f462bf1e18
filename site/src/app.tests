import test_tabs { open_tab }

test "the page survives being used at random" with test_tabs {
  set_time_limit(120s)
  open_tab("/").run_random_steps(60)
}
