# Reviews

## 2027-01-08, at 01b871c

**Tried.** On the rules alone: 600 lives of mixed good, careless and random play, checking at every tick
the five seconds, the ears' warning and the eggs, and that each night ends. Some 70,000 visits in which
she leads a fox through the scent and then leaves him. The ticket's case 5 from 396 starts. In Chromium:
random clicks and reloads from three endings, a full store, a forgotten tab, starting over while another
tab saves, and a night's panels in some twenty window sizes. No proved rule broke, and I found no bug in
the flight at full doubt.

### Bugs, worst first

**1. A fox who's after the eggs can be stuck at a boulder for the rest of his visit.**
- Input: stand idle through summer 1, pick the East scrape, and play nights 1 to 3 well. On night 4, lead
  Old Ash west through the scent and past the boulder at (770, 390), then up toward the dunes, and let
  go of the keys. To repeat it exactly, play nights 1 to 3 by `play_out` with `seasoned`, and `resume`
  that season. Then `act_until` with `leading_to(Point(640.0, 450.0), …)` until he's within 50 of that
  point, and the same for (640, 250).
- Right: he walks round the boulder, and goes on hunting. README.md has him step round boulders and
  follow his last whiff, and a fox who's left alone shouldn't be beaten by a rock.
- Seen, in the page: from about 29 seconds into his visit until he gives up at 70, he runs on the spot at
  (799, 438), with his nose on the boulder and his back to the nest. The advice all that time is "He's
  after the eggs! Limp close to draw him off." She does nothing, and he goes home hungry.
- From that dusk, 85 of 4,225 such routes round that boulder left him stuck for ten seconds or more. It's
  rare elsewhere, but the rules alone also did it at the Middle scrape: in summer 2 on night 1 (Bracken,
  at (1215, 733)) and night 4 (Old Ash, at (594, 785)), and in summer 3 on night 5 (Bracken, at
  (1506, 892), where there's no boulder). Sometimes he stands still instead of running.

**2. In a small, squarish touch window, Drag wing and Pause are off the screen.**
- Input: a touch screen of 600 by 520, as in a tablet's split view. Begin night 1, and wait for Bracken.
- Right: every control is in the window, since by touch there's no other way to limp or to pause.
- Seen: Drag wing runs from x = 575 to 665, so only a sliver shows, and Pause begins at 623. The advice
  has a word or two on each line, and the one about seeing through her is nearly half the window's
  height. Both buttons are cut off at 640 by 540 too. They fit at 690 by 600.

**3. On a phone 320 wide, the fox's meters lie on the Fly button.**
- Input: a touch screen of 320 by 568. Begin night 1, and wait for Bracken.
- Right: the meters are in his panel, and clear of the buttons, as they are at 360.
- Seen: the panel ends at x = 138, the meters run from 137 to 169, and Fly begins at 146. "Ears on his
  round" spills out of the panel too.

### For the owner to decide

README.md allows each of these, but a player could be hurt or surprised.

1. **A forgotten tab can bring back a life that was given up, and erase the new one.** Pause one tab in
   summer 3's night 1. In another, start over and play night 1. Let the first reach its dawn, and both
   are at summer 3's night 2, with no notice. Should a night count only for the life that it began in?
2. **A forgotten tab can replace a finished night with a worse one.** One tab is paused in night 5, and
   another has saved that summer's ending, with 4 chicks. Let the first run on unguarded, and the ending
   becomes "An empty scrape". Should the first dawn stand, as the first pick does?
3. **A fox with no sign of the nest goes back to his round when he sees through her.** The ticket has him
   make straight for the nest, and the spec has him go only by his senses. So with such a fox, a flight
   at 100 costs her only five seconds of his attention, and doesn't send him to the eggs.
