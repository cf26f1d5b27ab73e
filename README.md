# The Broken Wing Act

This is a game in a web page. You're a ringed plover, who protects her eggs by pretending to be hurt.
Limp just ahead of each fox and lead him away from the nest, until he smells a washed-up fish and
settles for that. The aim is to hatch as many chicks as you can in one life.

## Play the first night

The game is written in Stet, whose pages are experimental, and it has been tried only in Chromium. You
need Stet and Node 22.15 or later. Run this in the project's folder, and open the address that it prints.

    stet run --watch

| To | Keys | Touch |
|-|-|-|
| Run | Arrows or WASD | Slide a thumb anywhere |
| Drag a wing | Hold Space or Z | Hold **Drag wing** |
| Fly | F or X | Tap **Fly** |
| Pick a scrape | Space or the arrows, then Enter | Tap it, then **Nest here** |
| Pause, mute | P or Escape, M | The buttons at the top |

1. Press **Begin the first night**, and hold Up for two seconds. Bracken comes down from the dunes.
2. Let go, and hold Space for a second. His panel says "Ears on you", and he turns to follow.
3. Lead him to either fish, keeping clear of the nest. Stay outside his red ring, where he pounces, and
   inside his gold one, beyond which he loses interest. He gains on a limp, so run in short bursts.
4. If he crouches, run aside or fly. Flying makes him doubt you, so save it for when you must.
5. When he has gone, dawn brings a map of the chase. **Go on** leads to the next dusk.

This command plays the first two steps in Chromium, and reads the panel and the advice.

```sh
stet eval site/src/app.stet <<'END'
tab = open_tab("/"); tab.click("Begin the first night")
  tab.key_down("up"); wait(2s); tab.key_up("up")
    tab.key_down("space"); wait(1s); tab.texts(css(".fox-panel p, .coach"))
END
```

Its last answer is `["Ears on you", "Lead him to a fish. Run when he's close, then limp again."]`.

## What is proved, and what is only tested

    stet prove
    stet test    # This needs Chromium. With --scripts, it needs Python too.

The game's three promises are proved: a fox chooses using only what he has seen and smelled, his ears
show his interest before he changes course, and eggs are lost only when he reaches them, one per visit.
Each subject below gives its proved rules first, and then those that are only tested.

It's only tested that the page runs, saves, draws and words what the rules say, and that every night
ends. No proof says that a fox gets to where he's going. The proofs say nothing of a call that panics,
and they measure distance with the game's own code, which is only tested. Tests check which sounds play,
but nobody has listened to them, and no person has played the later summers.

## The rules

### A night

These are proved.
- An egg goes just when a fox with an empty mouth is at the nest within 70 seconds of arriving, whatever
  his ears are on. He takes only one, and the next night begins with the rest.
- After those 70 seconds he takes nothing. Until then, just while no fish is left and his mouth is empty,
  there's a count of the seconds that remain, rounded up.
- No step takes him off the beach or past the crest of the dunes.

These are only tested.
- A limp slows her and tempts him, and he loses interest when she's too far ahead.
- The foxes come one at a time. A visit ends with an egg, with a fish, or when his time is up and he gives
  up. He then goes home, and takes nothing more if his way crosses the nest.
- Some nights have fewer fish than foxes. Dusk says so, and once the fish are gone the advice tells her
  to hold each fox off, while his panel shows the count.
- She's never killed. A fox who catches her gets feathers, and she bolts. That counts as a flight, and
  she can't limp for two seconds after she lands.

### What a fox senses

These are proved.
- Foxes tell each other nothing. Each begins a night with his own memory, learns of nothing in the dunes
  but her flights, and arrives knowing no more than that.
- On the beach, what's around him changes his mind and moves him only through his senses. He sees every
  flight, and otherwise sees her, the nest or a hollow just when it's near enough and the view is clear.
- He believes that each thing is where he last sensed it, and that eggs he has only smelled lie along
  the line of his last whiff. He never wants her until he has seen her limp, nor a fish until he has
  smelled one.
- He can't feel where the nest is. His code never looks up a scrape, and a nest or a bird that he can't
  sense could be in any other such place for all he can tell.
- Two foxes in the same state of mind, who sense the same things and are as far from her, choose alike.
  Place counts only for whether he's at a stop on his round, whether he's balked, whether she's at an
  old trick's spot, and whether a hollow is where he remembers last summer's nest.

It's only tested that he never wants the eggs without a sight, smell or memory of them. So are where the
scent reaches and which way it leads, what a boulder hides, what counts as being at a stop or a trick's
spot, and that he turns, paces himself and pounces alike all over the beach.

### How he weighs her against the nest

These are proved.
- The sum that sets "Wants eggs" climbs to at least 85% while he sees them. A smell raises it to at
  least 30% but never past 75%, and a memory never past 30%.
- While he sees the eggs, with "Wants eggs" at 85% or more and "Wants you" at 80% or less, no limp from
  160 or more away turns his ears to her.
- Until he's fed, smells a fish or gives up, his ears are on what he wants most, give or take 4 points.

Those proofs take for granted that a whiff's strength is from 0 to 1. That's only tested, as are how fast
each wish fades, just how near she has to limp, and that a remembered nest draws him at all.

### His ears

His course is what he's making for: the bird, the nest, a fish, home or the next stop on his round.
Stepping round a boulder isn't a change of course. Nor is wheeling after her, going on along a whiff's
line, or turning on fresh news of what he's already after, as from the old scrape to a smell of eggs.

These are proved.
- His course changes only to what his ears have shown for the last 0.6 seconds, and he steers only for
  his course.
- Every leap follows half a second's crouch, which he begins only when his ears and his course are both
  on her. Apart from that, his ears affect neither his turning nor his pace.

The geometry of turning and of stepping round a boulder is only tested, as is how his ears are drawn.

### His doubt

These are proved.
- Each flight adds at least 15 points to his doubt. It stops at 100, and never falls during a visit.
- If she takes off, by choice or by bolting, when his doubt is already 100, he sees through her for five
  seconds. Nothing else starts them, so the flight that brings him to 100 doesn't count. Each further
  takeoff starts them again, and his 70 seconds run on throughout.
- A fox who has smelled a fish, has something in his mouth or has given up doesn't see through her, and
  only those end the five seconds early.
- Meanwhile "Wants you" is 0 however she limps, and his ears are on the eggs or his round. He finishes
  any pounce that he has begun, and starts no other.

These are only tested.
- Doubt makes him harder to tempt, and shrinks his gold ring.
- A fox who sees through her leaves her after his ears' usual warning, at his usual pace. He makes for
  the nest if he has seen it, or else follows his last whiff, or else makes for last summer's scrape.
  With none of those, he goes back to his round. She can tempt him again afterward.
- Meanwhile his gold ring isn't drawn, and the advice says that he's seen through her, unless it's about
  a pounce or feathers.

### What he remembers

The same four foxes come back, and these rules of their memory are proved.
- He remembers the nest if he saw it, and each trick. That's a takeoff that he saw or, from each visit,
  where he last saw her limp before he first turned to follow. He brings all that to his next night of
  the summer, even if the eggs ran out before his turn.
- He arrives with 4 points of doubt for each trick, up to 40. He gains at least 10 if he sees her limp
  at a trick's spot that he's still watching.
- A winter leaves him just his last three tricks, and the place of a nest that he saw that summer. He
  aims for that place only if he has neither seen the new eggs nor, on this visit, smelled them.
- He forgets it just when he sees the new nest or sees it empty, from within 85, whatever he's after.
  Seeing it empty adds 10 to his doubt, with a mark that nothing else leaves, and if he has no other sign
  of the eggs his ears leave them at once. A hollow changes nothing in a fox who remembers no old scrape.

It's only tested that he watches a trick's spot until he has caught her there and no longer, that this
adds no more than 10, and that the old scrape draws him just as hard as a remembered nest.

### When he gets nowhere

These are proved.
- A whiff gives him a point 80 up it to make for. With no fresh one, he moves that 80 further along the
  line only after two seconds within 60 of it, or at a boulder.
- He's balked only from the end of a leap within 60 of his last, and only while he stays within 60 of
  there. Meanwhile his ears aren't on her unless he sees her limp.

These are only tested.
- He does move the point on, if he's at it after those two seconds, or at once if he comes up to a
  boulder and finds the point under it. So a whiff leads him on to the eggs, unless she draws him off.
- Such a leap balks him just if a boulder or the beach's edge stopped it, and until he has gone that far.
- While she stands idle, no hunting fox stays within 30 of one spot for five seconds. He's hunting until
  he turns for home. Tests let go after 2,000 drawn whiffs, and throughout 160 drawn chases.

### Her life

A life has five summers, each with four eggs and five nights that are the same for every player. It's
finished at its fifth ending, even if that summer's eggs were all lost. Before each later summer she picks
one of three scrapes. Winds are named for where they come from, and the dunes are to the north.

These are proved.
- Each night's nest is the scrape that she picked. Whichever that is, the foxes begin the summer with
  the same memories, and each night has the same wind, fish and rounds.
- Her total is the sum of her summers' chicks. Only a finished life changes the best total, and it never
  lowers it.

These are only tested.
- The first four endings offer another summer, whatever hatched. Each ending lists her chicks so far,
  and the best total.
- A summer offers the same three scrapes whichever she had before, and none is picked to begin with.
  They're at least 300 apart and 200 from her last, which stays as an empty hollow with no scent.
- Each forecast is true.
- From every scrape, good play hatches all four eggs, and doing nothing loses them all. Stand-ins who
  change their keys four times a second play all 81 lives that can be picked. They also try each scrape
  after each of last summer's, with foxes who remember nothing and foxes who remember all they can.

### Dawn's map

These are proved.
- The night's record, from which the map is drawn, has each visit in turn, with its fox's name, haul,
  doubts and tracks. The tracks are where they both really were.
- Every doubt is recorded with his place and the time, and gets one pin, under his name.
- Giving her up for the nest or his round always leaves a doubt. Its reason is "Saw through the act" just
  if he's seeing through her, whatever first turned his ears.

These are only tested.
- Otherwise the reason is that he wanted the eggs more, if she's limping within range as he turns to the
  nest, or else it's what last spoiled her act.
- A replay brings in each pin, and takes out each egg, at its time.
- Bracken's pins are discs, Sorrel's diamonds, Flint's squares and Old Ash's shields. The map reaches the
  crest, no number hides another doubt, no button lies on the map, and her trail shows on top of his. In
  a window at least 320 wide, the names are at least 11 pixels in size and clear of each other.
- **Last night's map** shows just what the latest dawn showed, and looking changes nothing.

### The screen and the controls

It's proved that in a window of any real size, the camera fits the strip of beach that it's given into
the gap that it's given, from top to bottom. The rest is only tested.
- The view keeps a hunting fox and the plover between the top panels and the bottom ones, and draws back
  if they're too far apart for that. No advice, panel, badge or button covers her, or his head or bubble.
  He can still be out of view to one side, the stick is drawn wherever a thumb lands, and the pause's
  dialog does cover the beach. Beyond the beach there are dunes on three sides, and sea.
- In a window of at least 320 by 320, the night's panels and buttons are wholly on the screen and clear
  of each other, and each holds its own words and meters.
- In a window at least 320 wide, each scrape on offer is at least 24 pixels across and clear of the
  others, though the sheet may scroll.
- The whole picture comes back when the browser restarts its graphics.
- If several fingers are on the beach, the one whose stick is pushed furthest steers.

### Saves and tabs

Tabs share one life, in which the first dawn stands, and so does the first pick. These are proved of the
functions that change a life.
- A night counts just if, at its dawn, the saved life is as it was at that night's dusk. Lives are
  compared by what's in them, so her very first night still counts if another tab has played and then
  started over.
- A pick counts only if the saved life is at the end of the summer that it was made in. It never changes
  an earlier pick, or an earlier summer's chicks.

It's only tested, with up to three tabs, that the page goes by those rules and by these.
- Her life is saved in the browser at each dawn and at **Nest here**, so a reload in the middle of a
  night goes back to its dusk. A save from before there were summers opens as summer 1.
- Only the latest night's map is kept, and it's offered only beside the life that its night left,
  whichever tab played it. Starting over, laying a new clutch or nesting drops it. A map that can't be
  stored or read is left out, with no notice, and costs the life nothing.
- The best total is saved apart from the life, so neither starting over nor a damaged save loses it.
- If the life itself can't be saved, the page says so and plays on. Her nights still count, but a
  reload goes back to the last save.
- A night that has begun plays on to its dawn, whatever another tab does. One that doesn't count changes
  no saved life, map or best, and its dawn shows its map and says so. A pick that doesn't count saves
  nothing.
- A map or the scrapes on offer stay open too. **Go on**, **Nest here** and **Back** then lead to the
  saved life.

### Limits

- A browser has no lock on its storage, so of two saves within a few milliseconds, either may stand.
- An exact beat of the wing can freeze a fox, since his ears never settle for long enough. It takes a
  machine's timing.
- **Lay a new clutch** doesn't ask first, though it drops her last tally.
- In a very short window, **Replay** can need scrolling to.
- A key that's held through a pause may need pressing again.
- The help names the keys of a US keyboard. They go by their place, so on a German one, "Z" is the key
  marked Y.

## The code

The game with no page in it is in site/src/rules. Start with pulls.stet, where a fox weighs the bird
against the nest, and then read mind.stet, which takes him through one tick's thinking.

| In rules/ | What it has |
|-|-|
| senses, beliefs, memory | What a fox senses, where he thinks things are, and what he keeps |
| pulls, doubts, attention | What he wants, why he doubts her, and what his ears show |
| trail, footing | How he goes on from a last whiff, and from a leap that got him nowhere |
| mind, mind_proofs | His thinking, and the functions about it that are only there to be proved |
| fox, plover, beach | How the two animals move, and the land that they move on |
| visit, night, life | One fox's visit, one night, and her five summers |
| plans, summers | What a night's plan holds, and then all 25 nights and every scrape |

The page is in site/src. game.stet moves from screen to screen, frames.stet turns frames into ticks, and
saves.stet has what the browser keeps. art/ paints the canvas, shot.stet aims the camera, dawn/ has the
map, and picker.stet offers the scrapes. The top of site/style.css says which layout each window gets.

Tests are filed by subject, and what they share has files of its own. rules/players.tests has the
stand-in players, and rules/setups.tests has the lives and moments that tests begin from. driver.tests
opens and plays the page, and readings.tests reads it back.

The page uses Stet's look, icons, dialog, tabs, shortcuts and zoomable. Running and limping don't go
through shortcuts, which hears presses and not held keys, so the list of keys is written by hand. The
line of advice isn't a toast, since it has to last just as long as it's true. The count of her chicks
isn't a data_table, since it's at most seven labeled numbers with nothing to sort or filter, and the
scrapes are the browser's own radio buttons, which need no list_keys.
