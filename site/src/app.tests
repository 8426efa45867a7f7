// The page as a whole. Each other subject has a file of its own.
import test_tabs { open_tab }

with test_tabs

test "pressing things at random never breaks the page" {
  set_time_limit(120s)
  open_tab("/").run_random_steps(120)
}
