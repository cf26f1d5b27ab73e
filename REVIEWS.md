# Reviews

## 2027-01-08, at 01b871c

**Tried.** On the rules alone: 600 lives of mixed good, careless and random play, checking at every tick
the five seconds, the ears' warning and the eggs, and that each night ends. Some 70,000 visits in which
she leads a fox through the scent and then leaves him. The ticket's case 5 from 396 starts. In Chromium:
random clicks and reloads from three endings, a full store, a forgotten tab, starting over while another
tab saves, and a night's panels in some twenty window sizes. No proved rule broke, and I found no bug in
the flight at full doubt.

### Bugs, worst first

**1. A fox who's after the eggs can be stuck at a boulder for the rest of his visit.**
- Input: stand idle through summer 1, pick the East scrape, and play nights 1 to 3 well. On night 4, lead
  Old Ash west through the scent and past the boulder at (770, 390), then up toward the dunes, and let
  go of the keys. To repeat it exactly, play nights 1 to 3 by `play_out` with `seasoned`, and `resume`
  that season. Then `act_until` with `leading_to(Point(640.0, 450.0), …)` until he's within 50 of that
  point, and the same for (640, 250).
- Right: he walks round the boulder, and goes on hunting. README.md has him step round boulders and
  follow his last whiff, and a fox who's left alone shouldn't be beaten by a rock.
- Seen, in the page: from about 29 seconds into his visit until he gives up at 70, he runs on the spot at
  (799, 438), with his nose on the boulder and his back to the nest. The advice all that time is "He's
  after the eggs! Limp close to draw him off." She does nothing, and he goes home hungry.
- From that dusk, 85 of 4,225 such routes round that boulder left him stuck for ten seconds or more. It's
  rare elsewhere, but the rules alone also did it at the Middle scrape: in summer 2 on night 1 (Bracken,
  at (1215, 733)) and night 4 (Old Ash, at (594, 785)), and in summer 3 on night 5 (Bracken, at
  (1506, 892), where there's no boulder). Sometimes he stands still instead of running.

**2. In a small, squarish touch window, Drag wing and Pause are off the screen.**
- Input: a touch screen of 600 by 520, as in a tablet's split view. Begin night 1, and wait for Bracken.
- Right: every control is in the window, since by touch there's no other way to limp or to pause.
- Seen: Drag wing runs from x = 575 to 665, so only a sliver shows, and Pause begins at 623. The advice
  has a word or two on each line, and the one about seeing through her is nearly half the window's
  height. Both buttons are cut off at 640 by 540 too. They fit at 690 by 600.

**3. On a phone 320 wide, the fox's meters lie on the Fly button.**
- Input: a touch screen of 320 by 568. Begin night 1, and wait for Bracken.
- Right: the meters are in his panel, and clear of the buttons, as they are at 360.
- Seen: the panel ends at x = 138, the meters run from 137 to 169, and Fly begins at 146. "Ears on his
  round" spills out of the panel too.

### For the owner to decide

README.md allows each of these, but a player could be hurt or surprised.

1. **A forgotten tab can bring back a life that was given up, and erase the new one.** Pause one tab in
   summer 3's night 1. In another, start over and play night 1. Let the first reach its dawn, and both
   are at summer 3's night 2, with no notice. Should a night count only for the life that it began in?
2. **A forgotten tab can replace a finished night with a worse one.** One tab is paused in night 5, and
   another has saved that summer's ending, with 4 chicks. Let the first run on unguarded, and the ending
   becomes "An empty scrape". Should the first dawn stand, as the first pick does?
3. **A fox with no sign of the nest goes back to his round when he sees through her.** The ticket has him
   make straight for the nest, and the spec has him go only by his senses. So with such a fox, a flight
   at 100 costs her only five seconds of his attention, and doesn't send him to the eggs.

## 2027-01-08, a second look, at 957e661

**Tried.** Mostly the built site in Chromium, where the review above didn't go. The title, a crowded dusk,
two endings, the picker, dawn and the pause in 28 window sizes, by touch and by mouse. Double taps, the
focus and the keys round a pause, a summer with storage blocked, Back after another tab's night, "Give
it up" after another tab's pick, a map with 63 pins, and losing the browser's graphics. On the rules
alone: 9,840 walks home from beside the boulders and 3,900 to a known nest, in which no fox stuck,
standing idle on every night at every scrape, and tapping the wing to a beat. I saw no panic, no lost
save and no proved rule broken. The code hasn't changed since the review above, so its bugs stand.

### Bugs, worst first

**1. If the browser restarts its graphics, the beach and its boulders vanish until a reload.**
- Input: begin night 1, pause, and end Chromium's GPU process, as a driver's reset would. I sent
  DevTools' `Browser.crashGpuProcess`. Then press Carry on. It's the same without the pause.
- Right: the whole picture comes back, as the animals do. She has to see the boulders, since they stop
  her and hide her from him.
- Seen: the fox, the plover, the nest and the scent are drawn on flat green, with no shingle, dunes or
  boulders, and no notice. The night plays on, and Sorrel steps round a boulder that can't be seen. It's
  still so on night 2, and after resizing the window. A reload mends it, but goes back to dusk.

**2. In a small window that's wider than it's tall, the scrapes are too small to pick.**
- Input: at summer 4's ending, press "Come back next summer" on a touch screen of 360 by 320, as in a
  phone's split screen.
- Right: the beach can be read, and a finger can pick each scrape, as at 320 by 480. Touch has no other
  way into the next summer.
- Seen: the whole beach is 50 pixels wide, and each scrape is 6, with all three under one fingertip. At
  412 by 380 they're 100 and 13, above a lot of empty paper. At 320 by 256, which is 1280 by 1024 zoomed
  to 400%, the beach is 11 wide and the scrapes are one speck.

### For the owner to decide

1. **One more tap at her last map erases the ending.** At 390 by 800, "Lay a new clutch" appears just
   where the left half of "Go on" was, and doesn't ask. A quick double tap is dropped. But a second tap
   at (150, 748), a little over half a second later, went on to summer 1, and her tally and the map were
   gone. Only the best total is kept. Should that button ask first, or be somewhere else?
2. **A steady beat freezes a fox.** On night 1, run up for a second and a half, and wait as long again.
   Then hold Space for 167 ms in every second. His ears never settle for 0.6 seconds, so Bracken stands
   at (1001, 333) for over a minute. Dawn says "He never followed you, and went home hungry. He had no
   doubts." README.md's rule of the ears allows it, and it takes a machine's timing: with the beat off by
   up to 17 ms and each hold by 8, it worked in 4 of 100 tries. Should a fox who dithers move on?
3. **On a phone held sideways, Replay can be out of sight.** At 844 by 340, as with the browser's bars
   showing, summer 4's last map stays put while the stories scroll. Replay and its slider come into view
   only near the end of the fourth story, and by then the top of the map has gone. It's fine at 800 by
   390. Should the map shrink to leave them room?
4. **A key that's already down when she carries on does nothing.** Pause, hold Z to be ready, and press
   P. She stands there looking well, though Z is still held. Should it count?
