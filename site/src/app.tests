// The game as a whole. README.md says where each subject is tested.
import test_tabs
import ./browsing { eat, open_game }

with test_tabs

test "random clicks, keys and reloads break nothing" {
  set_time_limit(120s)
  tab = open_game()
  eat(tab, "war aye")
  tab.run_random_steps(60)
}
