# The Winter Herd

The Winter Herd is a game for a web page. You bring a herd of six bison through five winters in a
geyser valley, where fat is the only money. The vents are warm but have little to eat, and the
meadows are buried in snow. So you spend the herd's fat on trails between them, before the next
storm fills the trails in. The fat that's left in spring becomes calves, and the aim is to end with
as large a herd as you can.

## Running it

The game is written in Stet, whose pages are experimental, and it has only been tried in Chromium.
You need `stet` and Node 22.15 or later. Run this in the project's folder, and open the address that
it prints, which is usually http://127.0.0.1:8080:

    stet run --watch

These commands check the game and build it. The tests need Chromium too.

    stet test           # runs the tests
    stet test --scripts # also runs test/graphics_reset.mjs
    stet prove          # proves the claims
    stet release        # writes the site to site/dist

test/graphics_reset.mjs restarts Chromium's graphics under the built page. When root runs it, the
script starts Chromium without its sandbox.

## Your first day

A new game opens on the first morning in valley 71. The herd stands at a vent called Old Kettle with
550 fat, and a bull named Boulder is in the lead. If you've played before, click "New valley" and
start number 71 to follow along.

1. Click **Elk Park**, on the map or among the suggestions beside it. The map shows the route, and
   the bill shows what the march would cost and bring:

       Boulder breaks trail    −34
       Walking 2 steps         −12
       Sweeping snow           −18
       Grazing                +126
       The herd's fat          +62

2. Click **Go and graze**. The herd now has 612 fat, and it's dusk.
3. A night on the open meadow would be cold, so click **Old Kettle**. The trail is already broken,
   and the bill is only −12 for walking and −48 for the cold.
4. Click **Go and sleep**. The second morning comes, and the herd has 552 fat.
5. The button **Same as yesterday**, under the map, now offers +60. Press R to take it. It's day 3,
   and the herd has 612 fat.

Elk Park's grass won't last, so you'll soon need another trail. The calendar above the map shows
when the storms will come, "How to play" has the prices, and "Ledgers" lists every animal's gains
and losses.

## The rules

### Days and routes

A winter has sixteen days, and each day has two marches. The herd grazes where it stops in the
morning, and sleeps where it stops at dusk. It may also stay where it is. Point at a place to see
the route and its cost, click to choose it, and click it again to go. The arrow keys choose a place
too, and G goes there.

- The herd takes the least tiring route over known ground. *Least tiring* means the least fat for
  the whole herd, so the route depends on who leads and on how many follow. *Known* ground is what
  the herd has seen, in this winter or an earlier one.
- If the leaders can't bear that route, the herd goes round by the least tiring one that they can.
  If there's none, the march is refused. The herd doesn't go round to spare a follower.
- The cost is always shown first, and any death is named beforehand.
- A trail needs no more breaking until the weather shuts it. Wind drifts a foot of snow into each
  trail that no pines shelter, and a storm fills them all.
- There's no undo, since it would make scouting free. A winter that loses the whole herd can be
  tried again.

### Fat and grass

- Every animal pays to walk, to sweep the snow off grass, and for the cold of each night. It dies
  when its fat reaches 0, though it never spends its last on sweeping.
- Scarce grass goes to the thinnest animals, and eaten grass stays gone until spring.
- Grass that would cost as much to sweep as it gives is left buried, even to save a life. Six bison
  leave 12 grass under two feet of snow, though their calf may die that night for want of it.

### Who leads

The leaders pay to break the trail. One animal can lead alone, or a team can share the cost.

- A team is one or more living animals, and none of them is a calf. A calf leads alone as the last
  resort.
- A step costs the highest price that any member would pay for that depth alone.
- The route's whole cost of breaking is paid before the walking, one fat at a time, by whichever
  member then has the most. Ties go to the earliest in the roster. Each share above 0 is one entry
  in the ledger.
- A member can spare its fat, less its own walking, less 1, and never less than 0. The team can bear
  a route if together they can spare its cost of breaking. So none that pays a share dies of the
  breaking and walking, but one with nothing to spare may die of the walk like any follower.
- The herd sees as far as the team's farthest-seeing member.
- The team stays from march to march and over summer, and a reload brings back the last march's. The
  dead drop out. If none is left, the fattest that can lead takes over, and once it has led a march,
  it stays as any team does.

You pick the team in the roster, which has a card for each living animal.

- Clicking a card makes that animal lead alone. L does the same for the next animal after the team's
  first member.
- A card's checkbox joins or leaves the team, though the last member can't leave.
- One press picks all the bulls, all the cows, all the yearlings or everyone who can lead, and so do
  B, C, Y and E. An elder counts only in the last of those.

### Repeating yesterday

"Same as yesterday", or R, marches to where the herd stopped yesterday morning, and then to where it
slept. The button is under the map on every morning but a winter's first.

- The button names both places, and gives the change in the herd's fat by the end of the night. It
  asks no further question, so it also names any animal that would die.
- The team that's chosen now leads. If the morning's march kills any of it, they drop out before
  dusk, as they would by hand. A place that's chosen on the map makes no difference.
- A press plays the whole day or none of it. If either march would be refused, the button says
  "can't". That includes a morning that would lose the whole herd, and so leave no march at dusk. A
  night that would lose it is allowed, as it is by hand.
- A repeated day is just its two marches, in the game, the ledgers and the save.

### Spring

- In spring the herd's fat is pooled, whoever carries it. Each 160 makes a calf, and the remainder
  counts toward the next spring.
- Calves need no cow, so a herd of bulls has them too.
- Summer then fattens each survivor by its age and sex. The game ends after the fifth summer.

### What the page shows

- The suggestions, with "Stay here" among them, are ranked by the fewest deaths and then by the most
  fat. One that would be refused comes last.
- A place is called "not worth sweeping" just when the march on offer would leave its grass buried,
  given who would die on the way. That includes a march that none would survive. If the march would
  be refused, the words go by the herd as it stands, and so does the choice of suggestions.
- A member's card shows its share. Any other card shows that animal's price for leading alone, or
  "can't lead alone".
- The leaders are always named under the roster, which counts the cards that are scrolled out of
  view.
- The map gives the feet of snow on each step of a route that needs breaking. Such a depth hides any
  count of grass that's in its way.
- The news, under the map, advises camping only while two calm nights in a row remain, counting
  tonight.

### Names on the map, and what a click means

Only meadows and vents have names. The map names the known ones, in spring too, but leaves out a
name that would cover another label. A name's *usual spot* is where it stands while no route is
shown. The *caption* is the box that describes a place when you point at it or choose it.

- A name is shown at its usual spot or not at all. One that has to make way for a route, a depth or
  a caption is left out, and comes back when they go.
- A name that's shown means its place, in every part of it, even over the middle of another place.
  So does the name at the head of a caption.
- Any other ground that's under no name's usual spot always means itself, however the pointer got
  there, and whatever is pointed at or chosen. That's so even under a depth, a count of grass or a
  caption's other words.
- A spot keeps its meaning for as long as the mouse stays on it, or its place stays chosen and the
  taps come back to it. So a second tap on a name that the first has hidden still means its place.
  No other place's name comes back onto that spot meanwhile.
- A mouse can reach a name that was hidden on its way, at the name's usual spot. But a name that's
  already hidden doesn't take a finger's first tap, and one that's under a depth of the chosen route
  doesn't take the mouse. Those mean the ground.
- Once a march or a new size of map has moved a name, its old spot is ground again after 0.6 s. That
  leaves time for the rest of a double click.

### Double clicks and held keys

- Two clicks or taps up to 0.5 s apart are a double click, and two that are 0.7 s or more apart are
  separate presses. The line is drawn at 0.6 s, or at 0.4 s if either press is of G, of R, or of
  Enter or Space on the map.
- A double click never makes two moves, on the map or on any button. So it repeats just one day,
  since you haven't yet seen the next day's figure.
- A double tap on the map only chooses a place, since the cost has to be shown first. A mouse's
  double click also goes there, if pointing has shown the cost.
- Holding R, or a key on "Same as yesterday", plays one day. Holding G, or Enter or Space on the
  map, makes one march.

### Saving

The game is saved in the browser after each march or repeated day.

- A save is the valley's number and the moves that were made. So a change to the rules mustn't alter
  how an old move plays out.
- A save is replayed whenever it's loaded, and is cut short at the first move that the rules refuse.
  The page tells you of that, or of a save that can't be read. A page from before teams can't read a
  save that has a march by two or more, and treats it in the same way.
- If there's room, the next move keeps such a damaged save in the browser's storage, as
  "winter-herd.uncut" or "winter-herd.unread". The page doesn't offer it back.
- A game that you replace with a new valley isn't kept.
- If another tab has moved on, a tab that's behind catches up and drops your move. Two tabs that
  save within a few milliseconds of each other can still lose one of the two moves, and that isn't
  announced.
- A crash may lose a minute of marches, if the browser is killed.
- The warning that the game can't be saved needn't return once it's dismissed.

### Screens

- A ledger's rows are whole at any width from 360 px up, with no sideways scrolling.
- The roster shows a whole row of cards in any window of at least 360 by 360, once the page is
  scrolled to it. If a long bill would take that room, the page grows instead.
- The map comes back by itself within a second, after the browser has reset its graphics.

## Known limits

Two blemishes have been left on purpose. Both show in a window of 1366 by 768.

- A full bill that names a death clips the founders' last row of cards.
- The warning that the browser's storage is full covers "Same as yesterday".

## What's proved

Stet's compiler can prove that a claim about the code holds for every input. The proofs here cover
the rules in site/src/rules: picking a team, pricing and making a march, planning a repeated day,
and passing a summer. They also cover the limit of a double click, and the last step in finding what
a point on the map means. They don't rule out a panic. Two things are only tested, in every rule
below:

- **The page.** That means all that it shows, which move a press makes, and saving and loading.
- **The numbers that the rules start from.** Those are the prices of a step, a night and a calf,
  what each animal can eat and carry, which places are neighbors or have been seen, and the depth of
  the snow. So it's only tested that a storm deepens the snow, that a drifted trail is charged by
  its drift, and that a swept meadow costs nothing to graze again.

These rules are proved:

- **Fat is a whole number, with each gain and loss listed.** It's never negative, it always equals
  the sum of the animal's ledger, and each gain or loss adds just one entry. No march or summer
  removes an animal, changes an earlier entry or brings back the dead. The entries' dates are only
  tested.
- **A march is made just when the rules allow it.** It has to be winter, every leader has to be
  alive, a calf can only lead alone, and there has to be a known route that the team can bear. Such
  a team can always stay where it is. A march that's refused changes nothing. The reason that's
  given, and the fat that it asks for, are only tested.
- **The herd takes the least tiring known route that its team can bear.** No other such route costs
  less in breaking and walking, and no step is onto a crag or unseen ground. A route costs the sum
  of its steps, counting every living animal as walking all the way. So the least tiring route may
  kill a thin animal that a shorter one would spare.
- **Only members pay for breaking, and none dies of it.** Their shares add up to exactly the route's
  cost, and the fattest pays first, with ties going to the earliest. One that pays a share has fat
  left after the walk, though the night's cold may then kill it. That a share is a single entry in
  the ledger is only tested.
- **The chosen animals lead, if they can break trail.** While any animal lives there's a team that
  the rules accept, and a calf is picked only when no older animal lives. That it's the fattest that
  takes over, and who is in each group, are only tested.
- **Each animal pays what it owes.** All pay to walk, for any sweeping in the morning and for the
  cold at dusk, as far as their fat goes, and none spends its last on sweeping. An animal's price
  for leading alone is just what it would pay, and it has no price if the march would be refused.
- **The cost that's quoted is the cost that's paid.** Every march that's allowed has a bill. Its
  route, its lines, their sum, each animal's share and each animal's fat afterward are those of the
  march itself, and it names every animal that would die. That it names no others is only tested.
- **A repeated day is its two marches by hand.** Given yesterday's two places, the day can be played
  just when both marches would be allowed. It then leaves the very game and ledgers that marching by
  hand would, and never stops at dusk. Its figure is the herd's change in fat, and it names every
  animal that would die. That it names no others is only tested. So is finding those two places,
  and thus that the button is there on each morning that should have it.
- **Eaten grass stays gone until spring.** No march adds grass anywhere. It goes only from where the
  herd stops in the morning, all that goes is listed as eaten, and the herd gains no more fat than
  that. Grass that's worth it is swept, and then each animal eats its fill unless the grass runs
  out. Which grass is worth it, and who gets it when it's scarce, are only tested.
- **Trails last until the weather shuts them.** A march opens the steps that it walks, both ways,
  and no others. A step with no snow needs no breaking. A calm or frosty night leaves the trails
  open, wind drifts a foot into each that no pines shelter, and a storm fills them all. The herd
  sweeps only where it stops in the morning, and that place stays swept until a storm. Each night
  brings the weather that was forecast.
- **All that's left becomes calves, in every spring.** The herd's fat, with any that was carried
  over, makes as many calves as it can, and exactly the rest is carried over again. The table of
  winters gets that number of calves. Each survivor lists what it gave, grows a year older and
  fattens again. All the grass comes back, the storms' snow and the trails go, and the herd
  remembers the valley.
- **Time moves on.** Each march takes half a day, spring follows the last night, and the fifth
  summer ends the game. A march loses the game just when it leaves no animal alive.
- **Trying a winter again drops all of its moves,** and none from an earlier winter.
- **Two clicks up to 0.5 s apart count as a double click,** and two presses 0.7 s or more apart
  don't. That the page then drops the second move is only tested.
- **A point on the map means its ground, unless it's on a name** or on the spot that the pointer is
  holding. On that spot it means what it did, and otherwise a point on a name means that name's
  place. Where the names stand, which of them count, when a spot is let go, and which ground or name
  lies under a point are only tested.

## What's only tested

- **The prices, the snow's depth, sight, the sharing of grass and growing up.** rules/model.tests
  has the whole game written again, with its own numbers. Random teams and orders, some of them
  against the rules, go to both for up to five winters, and every ledger, trail and meadow is
  compared after each. The model also keeps its own record of yesterday, and plays each repeated day
  by hand.
- **The weather and the laying out of valleys.** These are tried in a sample of the valleys. The
  model takes both from the real code.
- **The balance.** In the valleys that are tried, a herd that stays at its vent or always sleeps on
  the meadows is lost, and a simple player that links the two grows it.
- **Saving.** After each event of each page test, a tested claim compares the save with the moves
  that have been made. Other tests try reloads, a second tab, a tab that has missed a save, damaged
  saves, a full store and a second try at the third winter. One save from before teams, the routes
  of thin lone leaders in 40 valleys, and the land and weather of 149 are pinned, so a change that
  alters those fails a test.
- **All that the page shows and does.** Its tests read back the bills, the roster, the ledgers and
  the spring's sums, try double clicks, taps and held keys, and check that no words give away the
  mist. They compare the page and the save after a repeated day with those after its two marches. On
  the canvas they sample the pixels of routes, depths, trails, meadows and the team's marks. Its
  labels' words and places are checked before they're drawn, and the rest of the picture only by
  eye.
- **What a click means.** On three maps, the names and the bare ground are compared with and without
  the route to each known place, and so are the names that a mouse can reach. Page tests try both
  ends of each name on a few maps, by finger and by mouse, glide a mouse onto the ground beside
  them, and click where a name used to be.
- **Double clicks.** Page tests try two clicks on each control that makes a move, on both sides of
  the limit.
- **"Not worth sweeping".** These words are compared with the real march for random thin herds.
- **Small screens.** The ledger is tried at seven widths and the roster in eight windows, each with
  and without touch.
- **A reset of the graphics.** test/graphics_reset.mjs restarts Chromium's GPU process, on a
  software GPU, and compares the map a second later with the one from before.

## What's checked as it runs

A save is checked by replaying its moves through the rules, whenever it's loaded. The compiler
checks that only `session.change_game` writes the save, and that function reads it again first, in
case another tab has moved on.

Indexes, sums and `require` lines that the compiler can't prove are guarded, and a guard that fails
ends that event.

## The code

The program is in site/src, and starts at app.stet.

| Where | What it holds |
|-|-|
| rules/ | The game itself, with no vars or views |
| session.stet | The game that's being played, and its save |
| selection.stet | The place and the team that the player is considering |
| moves.stet | The presses that make a move, and the guards against a double click |
| presses.stet, keys.stet | What counts as a double click or a held key, and what each key does |
| spots.stet, pointer.stet | What a point on the map means, and how long the pointer holds a spot |
| playback.stet | The scene that the map is showing |
| words.stet, news.stet | What the page says about the game |
| views/ | The panels, and the map's canvas |
| paint/ | The picture on that canvas, and where its labels go |

Tests are in the .tests files beside the code. The page tests share the steps in steps.tests, and
places/ names the places of each valley that they use. The slow model in rules/model.tests repeats
the rules on purpose, and so do the functions that only claims use, such as `Herd.wealth` and
`routine.by_hand`. Keep them apart from the code that they check.

The page uses Stet's look, icons, dialog, tooltips, shortcuts and data_table. It leaves out:

- toasts, since the news has a line of its own, and shouldn't vanish or cover the roster;
- extra/sortable, since only who leads matters, and not the order of the file;
- combobox's MultiSelect, since a team is picked on the cards, beside each animal's fat and price;
- extra/zoomable, since the whole valley fits the screen, and its double click and arrow keys
  already choose and make a march. On a phone, the shortlist gives larger targets than the map.
