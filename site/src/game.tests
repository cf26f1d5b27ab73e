// The game as a player meets it, from screen to screen.
import test_tabs { css, wait }
import ./driver { act_out, open_game, start_game, tiny, wait_for_dawn }
import ./readings { saved_life }
import ./rules/players { play_out, straight_to_fish }

with test_tabs

test "the README's first two steps have Bracken following her" {
  set_time_limit(120s)
  tab = start_game()
  tab.key_down("up")
  wait(2s)
  tab.key_up("up")
  tab.key_down("space")
  wait(1s)
  expect tab.texts(css(".fox-panel p, .coach"))
    == ["Ears on you", "Lead him to a fish. Run when he's close, then limp again."]
}

test "a summer whose last night is played well at the keys ends with four chicks" {
  set_time_limit(5m)
  var dusk = Life {}
  for _ in 0..4 {
    var earlier = dusk.next_night()
    play_out(edit earlier, straight_to_fish)
    dusk = dusk.after(earlier)
  }

  tab = open_game(saved: dusk, device: tiny)
  tab.click("Begin night 5")
  var twin = dusk.next_night()
  act_out(tab, edit twin)
  expect tab.is_visible("Night 5 is over, and no egg was lost.")

  // The save has what each fox learned tonight, on top of what he knew.
  stored = saved_life(tab)
  expect (stored.nights_done, stored.eggs) == (5, 4)
  for past in twin.finished {
    expect stored.memories[Int(past.fox.name)].tricks.size
      == past.fox.mind.beliefs.memory.tricks.size
  }

  tab.click("Go on")
  expect tab.is_visible("4 chicks on the shingle")
}

test "an unguarded nest is emptied in three nights, and then she can start over" {
  set_time_limit(120s)
  tab = start_game()
  wait_for_dawn(tab)
  tab.click("Go on")
  expect tab.texts(css(".cast li")) == [
    "Sorrel is quick on his feet. He knows no tricks.",
    "Bracken is young and hopeful. He knows no tricks. He knows where the nest is.",
  ]

  for number in [2, 3] {
    tab.click("Begin night {number}")
    wait_for_dawn(tab)
    tab.click("Go on")
  }

  expect tab.is_visible("The last egg went on night 3.")
  tab.click("Start over")
  tab.click("Give it up")
  expect tab.is_visible("Begin the first night")
}
