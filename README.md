# The Winter Herd

A game for a web page. Bring six bison through five winters in a geyser valley, where fat is the
only money. Spend it breaking trails from warm vents to buried meadows, before the next storm fills
them in. What's left in spring becomes calves.

Each day has two marches: one to graze, and one to sleep. Point at a place to see the route and its
cost, click to choose it, pick a leader, and click it again to go. The arrow keys, L and G do the
same. "Ledgers" lists every animal's gains and losses, and "How to play" has the prices. The game is
saved in the browser after each march.

It's written in Stet, whose pages are experimental. This one has only been tried in Chromium.

    stet run --watch    # serves the page
    stet test           # needs Node 22.15 or later, and Chromium
    stet prove
    stet release        # writes the site to site/dist

## Where the brief was open

- **Least tiring** means the least fat for the whole herd, so the route depends on who leads and on
  how many follow. **Known** ground is what the herd has seen, in this winter or an earlier one.
- If breaking that route would kill the leader, the march is refused. The herd doesn't look for a
  dearer route that would spare it. Any other death is allowed, and is named beforehand.
- An animal dies when its fat reaches 0, though it never spends its last on sweeping. Scarce grass
  goes to the thinnest. Grass that would cost as much to sweep as it gives is left buried.
- In spring the herd's fat is pooled, whoever carries it. Each 160 makes a calf, and the remainder
  counts toward the next spring. Summer then fattens each survivor by its age and sex.
- There's no undo, since it would make scouting free. A winter that loses the whole herd can be
  tried again.

## What's proved

These hold for every call that returns. The claims are in site/src/rules.

- **Fat is a whole number, with each gain and loss listed.** It's never negative, it always equals
  the sum of the animal's ledger, and each gain or loss adds just one entry.
- **The herd takes the least tiring known route.** No other way from neighbor to neighbor costs
  less, the search finds a route whenever there is one, and no step is onto a crag or unseen ground.
  The route's toll is the sum of its steps. Which places are neighbors or have been seen, the price
  of a step, and charging the toll to the right animals are only tested.
- **Eaten grass stays gone until spring.** No march, with its meal or its night, adds grass anywhere,
  and the herd never gains more fat than the grass that goes from where it stops.
- **Trails last until the weather shuts them.** A step that's opened has no snow in either
  direction, a calm or frosty night leaves the snow as it was, and a storm leaves no trail or swept
  meadow. Drifting, and that the game opens the steps it walks and applies each night, are only
  tested.
- **All that's left becomes calves.** The calves and the remainder account exactly for the herd's
  fat, and the remainder is too little for another.
- **A march that's refused changes nothing.**

## What's only tested

- **The cost is shown first.** The bill is read from a trial run of the same march, and generated
  games check that the two agree.
- The prices, the sharing of grass, growing up, the weather and the laying out of valleys.
- The balance. In the valleys that are tried, a herd that stays at its vent or always sleeps on the
  meadows is lost, and a simple player that links the two grows it.
- All that the page shows and does. Its tests read back the bills, the roster, the ledgers and the
  spring's sums, and try reloads, a second tab, a damaged save and double clicks. On the canvas they
  sample the pixels of routes, trails and swept grass. Its labels are checked before they're drawn,
  and the rest of the picture only by eye.

## The code

In site/src, rules/ is the game, with no vars or views. session.stet holds the game that's being
played, views/ has the panels, and paint/ draws the canvas. A save is the valley's number and the
moves that were made, so a change to the rules changes saved games, and may cut them short.

The page uses Stet's look, icons, dialog, tooltips, shortcuts and data_table. It leaves out:

- toasts, since the news has a line of its own, and shouldn't vanish or cover the roster;
- extra/sortable, since only the lead matters, and not the order behind it;
- extra/zoomable, since the whole valley fits the screen, and its double click and arrow keys
  already choose and make a march. On a phone, the shortlist gives larger targets than the map.
