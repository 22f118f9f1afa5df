import test_tabs { open_tab }

with test_tabs

test "random use breaks nothing" {
  set_time_limit(120s)
  open_tab(each("/", "/?hike=7")).run_random_steps(60)
}
