# The Broken Wing Act

A game in a web page. You're a ringed plover with four eggs to keep for five nights. Limp just ahead
of each fox and lead him away from the nest, until he smells a washed-up fish and settles for that.
Dawn brings a map of the chases, which you can replay, with each fox's doubts pinned on it.

| To | Keys | Touch |
|-|-|-|
| Run | Arrows or WASD | Slide a thumb anywhere |
| Drag a wing | Hold Space or Z | Hold **Drag wing** |
| Fly | F or X | Tap **Fly** |
| Pause, mute | P or Escape, M | The buttons at the top |

Limp between his red ring, where he pounces, and his gold one, where he loses interest. He gains on
a limp, so run in short bursts. Every flight adds to his doubt, and doubt shrinks the gold ring. The
season is saved in the browser at each dawn.

It's written in Stet, whose pages are experimental. It has been tried only in Chromium.

    stet run --watch    # serves it, and prints the address
    stet test           # needs Node 22.15 or later, and Chromium
    stet prove

## The rules that it keeps

**A fox chooses using only what he has seen and smelled.** It's proved that each step of his visit
changes his mind and his place only through his senses, and that a nest or a bird that he can't
sense could be moved to any other such place without changing them. It's also proved that he sees
the nest only from close by, and never sees her on the ground from afar or through a boulder. Where
the scent reaches, and how he weighs bird against nest, are only tested.

**His ears show his interest before he changes course.** His course is what he's making for: the
bird, the nest, a fish, home or the next stop on his round. It's proved that it changes only to
what his ears have shown for the last 0.6 seconds. That his feet follow his course, and that his
ears are drawn to match, are only tested. Stepping round a boulder, or turning after the bird that
he's already following, isn't a change of course.

**Eggs are lost only when a fox reaches them, one per visit.** It's proved that an egg goes just
when a fox with an empty mouth is at the nest, that a night's lost eggs number the same as its
visits that took one, and that the next night begins with the rest. Saving them is only tested.

**Every flight teaches him.** It's proved that each one adds at least 15 points to the doubt of the
fox on the beach, up to 100, and that his doubt never falls during a visit.

**Later foxes remember old tricks.** It's proved that a fox starts in doubt just if he remembers a
trick. What he remembers, and carrying it to later nights, are only tested.

These are only tested too: that a limp slows her and tempts him, that he loses interest when she's
too far ahead, that the map shows each doubt where he had it, that every night ends, and that all
four eggs can be saved. Which sounds play is tested, but nobody has listened to them.

## Where the brief was silent

- Foxes don't tell each other anything, since they know only what they've seen and smelled. The same
  four come back, and those who are waiting in the dunes see each flight against the sky. Each
  remembers the flights that he saw, where he was first lured on each visit, and the nest if he
  found it.
- A visit ends with an egg, with a fish, or when he gives up after 70 seconds.
- She's never killed. A fox who catches her gets feathers, and she bolts. That counts as a flight,
  and she can't limp for two seconds after she lands.
- A reload in the middle of a night goes back to its dusk.

## The code

In site/src, rules/ is the game with no page in it, and mind.stet is the place to start. art/ paints
the canvas, dawn/ has the map, and game.stet has the state.

The page uses Stet's look, icons, dialog, tabs, shortcuts and zoomable. Running and limping don't go
through shortcuts, which hears presses and not held keys, so the list of keys is written by hand. The
line of advice isn't a toast, since it has to last just as long as it's true.
