# The Broken Wing Act

A game in a web page. You're a ringed plover with four eggs to keep for five nights, in each of five
summers. Limp just ahead of each fox and lead him away from the nest, until he smells a washed-up fish
and settles for that. Dawn brings a map of the chases, which you can replay, with each fox's doubts
pinned on it.

| To | Keys | Touch |
|-|-|-|
| Run | Arrows or WASD | Slide a thumb anywhere |
| Drag a wing | Hold Space or Z | Hold **Drag wing** |
| Fly | F or X | Tap **Fly** |
| Pick a scrape | Space or the arrows, then Enter | Tap it, then **Nest here** |
| Pause, mute | P or Escape, M | The buttons at the top |

Limp between his red ring, where he pounces, and his gold one, where he loses interest. He gains on
a limp, so run in short bursts. Every flight adds to his doubt, and doubt shrinks the gold ring. Once
it's full, a flight makes him see through her for five seconds. Her life is saved in the browser at
each dawn, and **Last night's map** opens the latest dawn again.

It's written in Stet, whose pages are experimental. It has been tried only in Chromium.

    stet run --watch    # serves it, and prints the address
    stet test           # needs Node 22.15 or later, and Chromium. --scripts needs Python too
    stet prove

## A flight at full doubt

- If she takes off, by choice or by bolting, when the fox on the beach already has a doubt of 100, he
  sees through her for five seconds. The flight that brings him to 100 doesn't count, and each further
  takeoff starts the five seconds again.
- For that time no limp tempts him, and "Wants you" is 0. He finishes any pounce that he has begun, and
  starts no other. After his ears' usual warning he leaves her for the nest, at his usual pace.
- **He can't make for a nest that he has had no sign of,** since he goes only by what he has seen and
  smelled. So he makes for the nest if he has seen it, or else follows his last whiff of it, or else
  makes for last summer's scrape. With none of those, he goes back to his round.
- Meanwhile his gold ring isn't drawn, and the advice says that he's seen through her, unless it's
  about a pounce or feathers. If he stops following her, the map's reason is "Saw through the act",
  whatever first turned his ears.
- A fox who has smelled a fish, has something in his mouth or has given up doesn't see through her, and
  any of those ends the five seconds early. His 70 seconds run on throughout.

## A fox who gets nowhere

- A whiff tells him which way the eggs are, and he makes for a point 80 up it. If he's there with no
  fresh one, and has been within 60 of it for two seconds, he makes for the next point, 80 further along
  the same line. He does so at once if he comes up to a boulder and finds the point under it. So a whiff
  leads him on to the eggs, unless she draws him off.
- If a boulder or the beach's edge stops a leap within 60 of where his last one ended, he's balked until
  he has gone 60 from there. Meanwhile he loses interest in her the moment that she isn't limping in his
  sight, and turns away after his ears' usual warning.

## Her five summers

- She has five summers, each with four eggs and five nights that are the same for every player. The
  first four endings offer another summer, whatever hatched. Each ending lists her chicks so far, and
  the best total of any life that reached its fifth ending, which survives starting over.
- Before each later summer she picks one of three scrapes, at least 300 apart and 200 from her last.
  Nothing is saved until **Nest here**, which drops last night's map. The last scrape stays as an
  empty hollow, with no scent.
- Over a winter each fox keeps his last three tricks, and the nest's place if he saw it that summer.
  That place draws him as a nest does, though on a visit when he has smelled eggs he goes by the
  smell. Seeing the new nest replaces it. Otherwise he gives it up for good when he sees it empty, from
  within 85, which adds 10 to his doubt.
- Some nights have fewer fish than foxes. Once the fish are gone she has to hold each fox off for his
  70 seconds, which his panel counts down.
- Older saves open as summer 1. Tabs share one life, in which the first dawn stands, as does the first
  pick that's confirmed.
- A night counts only if, at its dawn, the saved life is just as it was at that night's dusk. One that
  doesn't count changes no saved life, map or best. Its dawn shows its map and says so, and **Go on**
  leads to the saved life. A browser that can't save lets her play on, and doesn't say that.

## The rules that it keeps

**A fox chooses using only what he has seen and smelled.**
- Proved: he begins each night with his own memory, learns of nothing in the dunes but her flights,
  and arrives knowing no more than that. On the beach, what's around him changes his mind and moves
  him only through his senses, and a nest or a bird that he can't sense could be in any other such
  place for all he can tell. He believes that each thing is where he last sensed it, and that eggs he
  has only smelled lie along the line of his last whiff. He never wants her
  until he has seen her limp, nor a fish until he has smelled one. He sees every flight, and otherwise
  sees her, the nest or last summer's hollow just when it's near enough and the view is clear. The code
  that thinks for him and moves him never looks up where a scrape is.
- Proved: he can't feel where the nest is. Two foxes in the same state of mind, who sense the same
  things and are as far from her, choose alike wherever they are. Place counts only for whether he's at
  a stop on his round, whether he's balked, whether she's at the spot of an old trick, and whether a
  hollow is where he remembers last summer's nest.
- Only tested: that he never wants the eggs without a sight, smell or memory of them. So are where the
  scent reaches and which way it leads him, what a boulder hides, what counts as being at a stop or at
  an old trick's spot, and that he turns, paces himself and pounces alike all over the beach.

**He weighs the bird against his evidence of the nest, and seeing the eggs counts for most.**
- Proved, of the sum that sets "Wants eggs": while he sees them it climbs to at least 85%. A smell
  raises it to at least 30% but never past 75%, and a memory never past 30%.
- Proved: while he sees the eggs, with "Wants eggs" at 85% or more and "Wants you" at 80% or less, no
  limp from 160 or more away turns his ears to her. Until he's fed, smells a fish or gives up, his ears
  are on what he wants most, give or take 4 points.
- Only tested: that a nest he only remembers draws him at all, how fast each wish fades, and that a
  whiff's strength is from 0 to 1, which those proofs take for granted. Tests find just how near she has
  to limp, for five kinds of evidence at three levels of doubt, and compare three whole seasons with a
  record of how they went.

**His ears show his interest before he changes course.** His course is what he's making for: the
bird, the nest, a fish, home or the next stop on his round. Stepping round a boulder isn't a change
of course, and nor is wheeling after her, or turning on other fresh news of what he's already after,
as when a smell of the eggs takes him off his way to the old scrape. Nor is going on along a whiff's line.
- Proved: his course changes only to what his ears have shown for the last 0.6 seconds. He steers
  only for his course. Every leap follows half a second's crouch, which he begins only when his ears
  and his course are both on her. Apart from that, his ears affect neither his turning nor his pace.
- Only tested: the geometry of turning and of stepping round a boulder, and everything that's drawn.
  At nine pairs of course and ears, tests read the ears' color and direction from the canvas, and
  check his bubble and the panel. They include leaving her for the nest.

**While she stands idle, no hunting fox stays within 30 of one spot for five seconds.**
- Only tested: the rule itself. She lets go after 2,000 drawn whiffs, each of which has to end in a
  meal, and at every quarter second of 160 drawn chases round the boulders, the edges and the scent.
- Proved: he moves on from a whiff's point only after two seconds within 60 of it, or at a boulder. He's
  balked only from the end of a leap within 60 of his last, and then his ears aren't on her unless he
  sees her limp.
- Only tested too: that until he meets a boulder, or gets nowhere in one of those ways, a night plays as
  it did before this rule. Three recorded seasons and the checksums of 25 nights are compared.

**No advice, panel or button covers a hunting fox's head or bubble, or the plover.**
- Proved: in a window of any real size, the camera fits the strip of beach that it's given, from top
  to bottom, into the gap that it's given.
- Only tested: that the strip holds both animals, that no panel enters the gap, and that no badge or
  word on the canvas hides him. Tests check every frame of chases in windows of eight sizes, by touch
  and by keys. He can still be out of view to one side.
- Only tested too: that in a window of at least 320 by 320 the night's panels and buttons are wholly on
  the screen and clear of each other, and each holds its own words and meters. Tests try 153 sizes, by
  touch and by keys.

**Eggs are lost only when a fox reaches them, one per visit.**
- Proved: an egg goes just when a fox with an empty mouth is at the nest within 70 seconds of
  arriving, a night's lost eggs number the same as its visits that took one, and the next night
  begins with the rest.
- Only tested: saving and drawing them.

**Every flight teaches him.**
- Proved: each one adds at least 15 points to the doubt of the fox on the beach, up to 100, and his
  doubt never falls during a visit.
- Only tested: that doubt makes him harder to tempt, and shrinks the gold ring.

**No limp tempts a fox who's seeing through her, and that never outlasts five seconds from her last
takeoff.**
- Proved: he arrives not seeing through her. A takeoff, chosen or not, sets the five seconds going just
  if his doubt was already 100, his mouth is empty, he has smelled no fish and he hasn't given up.
  They run down tick by tick, and only a mouthful, a fish's smell or giving up ends them sooner.
- Proved: meanwhile his wish for her is 0, and his ears are on the eggs or his round. He begins no
  pounce, but doesn't break off a crouch or a leap. If he leaves her in that time the reason marked is
  that he saw through her, and that's never marked otherwise.
- Only tested: that he then makes for the nest, his path and pace, that she can tempt him again
  afterward, and the ring, the panel, the advice and the pins.
- Only tested too: that until a hunting fox at 100 sees her take off, every night plays as it did before
  this rule. A stand-in who flies freely plays each of the 25 nights up to that moment, and a checksum
  of every tick is compared with the earlier game's.

**Later foxes remember old tricks.**
- Proved: he remembers just the takeoffs that he saw and, from each visit, where he last saw her
  limp before he first turned to follow. He brings all that he went home with to his next night of
  the summer, and keeps what he saw from the dunes if the eggs ran out before his turn. He arrives
  with 4 points of doubt for each trick, up to 40, and gains 10, up to 100, if he sees her limp at a
  spot that he's still watching.
- Only tested: saving his memory, and that he watches each old trick's spot until he has caught her
  there, and no longer.

**A fox remembers last summer's scrape, until he learns better.**
- Proved: a winter leaves him just his last three tricks, and the place of a nest that he saw that
  summer. When he's after the eggs he aims for that place only if he has neither seen them nor, on this
  visit, smelled them. He forgets it just when he sees the new nest or sees it empty. Seeing it empty
  adds 10 to his doubt, up to 100, with a mark that nothing else leaves, and if he has no other sign of
  the eggs his ears leave them at once. A hollow changes nothing in a fox who remembers no old scrape.
- Only tested: that it draws him just as hard as a remembered nest, and what dusk says of it.

**Her pick tells the foxes nothing.**
- Proved: whichever she picks, they begin the summer with the same memories, and each night has the
  same wind, fish and rounds. Each night's nest is the scrape that she picked. After that, the proofs
  of his senses apply.
- Only tested: that the scrapes are far enough apart, that each forecast is true, and that the nest,
  its scent and the hollow are drawn where they are. So is that in a window at least 320 wide each
  scrape is at least 24 pixels across and clear of the others, though the sheet may scroll.

**From every scrape, good play hatches all four eggs, and doing nothing loses them all.**
- Only tested: one stand-in player, who changes her keys four times a second, hatches all 20 eggs in
  each of the 81 lives that can be picked, and an idle one hatches none. Each scrape is also tried
  after each of last summer's, with foxes who remember nothing and foxes who remember all they can. No
  person has played the later summers.

**With no fish left, she's told to hold him off, and for how long.**
- Proved: there's a count just while no fish is left and a fox with an empty mouth hasn't given up, and
  it's what is left of his 70 seconds, rounded up.
- Only tested: that his panel shows it, the advice, and dusk's warning.

**The first dawn stands, and so do the first pick and her best.**
- Proved: a night's result replaces a season just if that's the same as it was at the night's dusk.
- Proved: a pick changes a season only if that's at the end of the summer that it was made in, and never
  changes an earlier pick or an earlier summer's chicks. The total is the sum of her summers' chicks.
  Only a fifth ending changes the best, and never lowers it.
- Only tested: that the page goes by those rules when it saves, with up to three tabs, that a night
  that doesn't count says so and leaves the map and the best alone, that older saves open, and what
  each ending lists and offers. A browser has no lock on its storage, so of two saves within a few
  milliseconds, either may stand.

**The map marks each doubt where and when he had it.**
- Proved: every doubt, of any kind, is recorded with his place and the time, and stays so until dawn.
  Giving her up for the nest or his round always leaves one. The tracks are where they both really
  were, and each doubt gets one pin, under its own fox's name. No step takes him off the beach or
  past the crest of the dunes.
- Only tested: which reason he gives when he isn't seeing through her, how pins and trails are drawn,
  that the map reaches the crest, that no number hides another doubt, and when a replay brings each pin
  in or takes an egg out. One test plays a night with seven kinds of doubt, and reads them back from
  the map. Another does that for the empty scrape, and a third for seeing through the act.
- Only tested too: that in windows from 320 wide the names are at least 11 pixels in size and clear of
  each other, that no button lies on the map, that her trail shows on top of his, and that each fox's
  pins have their own shape.

**A reopened map shows just what its dawn showed, and changes nothing in the season.** Both are drawn
from the same record of the night.
- Proved: the record has each visit in turn, with its fox's name, haul, doubts and tracks.
- Only tested: that it reads back from storage, that it's the saved season's whatever two tabs do,
  that looking changes nothing, and that a map that's damaged or won't fit costs the season nothing. If
  the season itself won't fit, the page says so and plays on, and a reload goes back to the last save.

No proof says that a fox gets to where he's going. The proofs say nothing of a call that panics, and
they measure distance with the game's own code, which is only tested.

These are only tested too: that the page runs and saves the rules' own night, that a limp slows her and
tempts him, that he loses interest when she's too far ahead, that every night ends, that the first
summer plays as it always has, and that the whole picture comes back when the browser restarts its
graphics. Which sounds play is tested, but nobody has listened to them.

## Limits

- An exact beat of the wing can freeze a fox, since his ears never settle for 0.6 seconds. It takes a
  machine's timing.
- **Lay a new clutch** doesn't ask first. It drops her last tally and map, and keeps only the best.
- In a very short window, **Replay** can need scrolling to.
- A key that's held through a pause may need pressing again.

## Where the brief was silent

- Foxes don't tell each other anything, since they know only what they've seen and smelled. The same
  four come back. Each remembers the flights that he saw, the limp that first lured him on each
  visit, and the nest if he found it.
- Foxes who are waiting in the dunes see only flights, however near she limps.
- A fox whom she leads over the nest takes an egg, whatever his ears are on.
- A visit ends with an egg, with a fish, or when he gives up after 70 seconds. After those he takes
  nothing, even if his way home crosses the nest.
- She's never killed. A fox who catches her gets feathers, and she bolts. That counts as a flight,
  and she can't limp for two seconds after she lands.
- When he gives her up without seeing through her, the map names what last spoiled her act. If she's
  limping within range and he turns to the nest, it says that he wanted the eggs more.
- A fox is hunting until he turns for home. For that long the view keeps him and the plover in the
  strip between the top panels and the bottom ones, and draws back if they're too far apart for that.
  He can still be out of view to one side. Beyond the beach there are dunes on three sides, and sea.
  The stick is drawn wherever a thumb lands, and the pause's dialog does cover the beach.
- A reload in the middle of a night goes back to its dusk.
- A night that has begun plays on to its dawn, whatever another tab does. Lives are compared by what's
  in them, so her very first night still counts if another tab has played and then started over.
- Only the latest night's map is kept, and it's offered only beside the season that its night left,
  whichever tab played it. Starting over, laying a new clutch or nesting drops it. A map that's already
  open stays open whatever another tab does, and **Go on** then leads to the saved season.
- The scrapes on offer stay open in the same way. If another tab has moved on or started over, **Nest
  here** saves nothing, and both it and **Back** lead to the saved season.
- Each summer offers the same three scrapes, whichever she had before, and none is picked to begin with.
- A life is finished at its fifth ending, even if that summer's eggs were all lost. The best is saved
  apart from the life, so a damaged save doesn't cost it.
- A fox can find the old scrape empty whatever he's after, even as she leads him past it.
- Winds are named for where they come from, and the dunes are to the north.
- A map that can't be stored or read is left out, with no notice, and the season goes on.
- On the map, Bracken's pins are discs, Sorrel's diamonds, Flint's squares and Old Ash's shields.
- If several fingers are on the beach, the one whose stick is pushed furthest steers.
- The help names the keys of a US keyboard. They go by their place, so on a German one, "Z" is the
  key marked Y.

## The code

In site/src, rules/ is the game with no page in it, and mind.stet is the place to start. The first
summer's nights are in plans.stet, and the rest in summers.stet. art/ paints the canvas, shot.stet aims
the camera, dawn/ has the map, picker.stet offers the scrapes, and game.stet has the state and the saves.

The page uses Stet's look, icons, dialog, tabs, shortcuts and zoomable. Running and limping don't go
through shortcuts, which hears presses and not held keys, so the list of keys is written by hand. The
line of advice isn't a toast, since it has to last just as long as it's true. The count of her
chicks isn't a data_table, since it's at most seven labeled numbers with nothing to sort or filter, and
the scrapes are the browser's own radio buttons, which need no list_keys.
