# Reviews

## 2027-01-08, at 043c171

I found three small bugs, all in the page. I found no wrong sum, panic or slow step.

### What I tried

All of this was on the built page in Chromium, except where it says "the rules alone".

- 460 random orders and presses of R, with random teams, from early and late saves. Each bill,
  card and named death matched what then happened, and each refusal changed nothing. 59 reloads
  gave the same page, and 48 ledgers' totals added up.
- Double clicks and taps, also on a processor slowed tenfold, held keys on a winter's last day, and
  keys behind a dialog or after the focused button is disabled.
- Two tabs at once, a full store, saves that were cut short or edited, and odd valley numbers.
- Herds of up to 20 in the fifth winter. A click took at most 0.2 s, and a load under a second.
- Windows from 360 to 1920 px wide.
- With the rules alone, 150 whole games, and the land of all 99,999 valleys. Each has at least two
  vents and ten meadows, two of them by home.

### Bugs, worst first

**1. On a phone, the ledger cuts off its dates and hides its amounts.**

- Input: at 390 by 844 with touch, start valley 71, press G twice and R eleven times, and open
  Boulder's ledger.
- Right: each row's day and amount can be read. SPEC.md has "each gain and loss listed", and
  README.md counts on phones.
- Seen: days 10, 11 and 12 all read "Winter 1, da…", as does any day from 10 on, and scrolling
  doesn't uncover the number. No amount can be read without scrolling sideways, as the table is
  500 px wide in a box of 344. It's the same at 360 px. At 430 the amounts fit, but not the dates.
  Longer reasons are cut too, as in "Given to c…". At 1366 by 768 all is well.

**2. A slow double click on "Same as yesterday" plays two days.**

- Input: in valley 71, Boulder leads to Elk Park and back to Old Kettle. Double-click the button,
  with 0.47 s between the clicks. Windows allows a double click 0.5 s by default.
- Right: the third morning, with 612 fat. README.md says "A double click or a held key plays one
  day".
- Seen: the fourth morning, with 634 fat, and there's no undo. Gaps of up to 0.42 s played one day,
  0.45 to 0.47 s went either way, and longer ones played two.

**3. At 1366 by 768, the six founders' cards don't fit when a full bill names a death.**

- Input: in valley 71, Sage leads to Elk Park and back to Old Kettle. Press R six times, click
  Boulder's card, and choose Coyote Bench. The bill has four lines, its sum and "Sage would die."
- Right: "the six founders' cards still fit without scrolling", as TICKET.md says.
- Seen: the roster gets a scroll bar, and the bottom 8 px of Grizzle's and Clover's cards are cut
  off. Their words can still be read.

### For the owner to decide

These look deliberate, or README.md names them, but each can hurt a player.

- **Should the herd go round to spare a follower, as it does for its leaders?** In valley 4, Flint
  leads to Fox Bottom and back to Old Kettle for two days, and is left with 7 fat. With Boulder
  leading, the only route offered to Fox Bottom is the open trail, whose walk costs 8 each and kills
  Flint. The bill says so. A known route whose walk costs 4 each would save him, and Boulder could
  pay its 53 of breaking from his 119, but the player can't choose it. A change would have to leave
  old saves' routes as they are.
- **Should a game that's been replaced be kept?** With the focus on "New valley", two presses of
  Enter replaced a game in its fifth winter, and left no copy. The dialog warns of that, but it
  opens ready to start.
- **Should the page offer a damaged save back?** One that had lost its last few characters opened as
  a new game, with a notice. Its text was kept, but a player has no way to reach it.
- **Should a tab say when its move has lost a race?** When two tabs moved in the same millisecond,
  one move vanished with no notice, four times out of four. Both tabs then agreed. One player is
  unlikely to manage this.

## 2027-01-08, a second look, at baf1397

I found two more bugs, both in the page, and again no wrong sum, panic or slow step. The code hasn't
changed since the review above, so its three bugs stand.

### What I tried

All of this was on the built page in Chromium. Touch and the screens' sizes were emulated.

- Strong play. I wrote the rules again in JavaScript, with the real land and weather, and had a
  search play valleys 1 to 100 with teams. The page gave every animal the same fat in all 100 saves.
  96 reached the fifth spring, and both stopped at the same fat in the other four.
- 28 bison in a valley with no mist left. I clicked every other place on the map behind five teams.
  All 645 bills and refusals agreed with my model, and no click held the page for over 0.1 s.
- Three calves left alone, a herd lost on a morning's walk, and trying that winter again.
- A five-winter ledger, sorted and scrolled to its end, and one that's open while another tab starts
  a new valley.
- Ctrl+R and Ctrl+C, Caps Lock, Enter held through spring and the game's end, and clicks outside a
  dialog.
- Blocked storage, a tab that's frozen with moves unsaved, the Back button, and a script that's slow
  to load.
- A reset of the browser's graphics, short windows, tablets, and phones on their side.

### Bugs, worst first

**1. After the browser resets its graphics, the map is out of line with the clicks.**

- Input: at 1366 by 768, open valley 71 with an accelerated canvas, and restart Chromium's GPU
  process, as a driver's fault does. I used `--enable-gpu --use-angle=swiftshader
  --enable-unsafe-swiftshader --enable-gpu-rasterization --ignore-gpu-blocklist`, and DevTools'
  `Browser.crashGpuProcess`. The browser restores the canvas by itself. Then click Elk Park, where
  it's drawn.
- Right: the same map as before, and Elk Park is chosen. README.md says "click to choose it".
- Seen: the ground is blank until the next march, with no meadows, creek or mist. All that's drawn
  is a fifth too large, so the valley's south and east are cut off. Clicks on Elk Park, Larkspur
  Flat and Old Kettle each choose "Open snow". Marching doesn't mend the scale, though resizing the
  window does. It's too large on a phone too, and about half its size at 1440 by 900 with doubled
  pixels. The save is unharmed.

**2. On a large phone on its side, or a small tablet, the roster is less than one card high.**

- Input: at 932 by 430 with touch, start valley 71, choose Elk Park, and scroll down to the roster.
- Right: at least one whole card can be read. SPEC.md has the player "choosing which animals take
  the costly lead position", and only the cards give each one's price.
- Seen: cards of 55 px scroll in a slot of 28 px, and the page goes no lower. The names and fat
  show, but the prices are cut off. The slot is the same at 915 by 412, and 1024 by 600 or 640.
- A bill that names deaths takes more of it. Have Sage lead to Elk Park and back to Old Kettle,
  press R six times and B, and choose Coyote Bench. The slot is then 9 px, and no card can be read.
  At 1024 by 690, a bill that named 28 deaths left no slot at all, but only "↓ 28 more".

### For the owner to decide

- **Should a click on a place's name choose that place?** It chooses whatever lies under the name.
  In valley 71 at 390 by 844, a tap on the middle of "Larkspur Flat" chooses a crag, and one on "Elk
  Park" or "Old Kettle" chooses open snow. At 1366 by 768, a double click on the "E" of "Elk Park"
  marched the herd to open snow, unfed, for 21 fat. The caption and the bill do name the true place.
- **Should the page keep saying that it can't save?** With a full store, its notice covers most of
  "Same as yesterday" at 1366 by 768, so a player will dismiss it. The next day went unsaved too,
  with no notice.
