# Reviews

## 2027-01-08, of commit 353f73e

I found two bugs, both in the night's layout on small screens. I found none in the rules.

### What I tried

- 60 winters of random orders, tunnel clicks and "Try again", outside the browser: over 200 floods, and 390 clicks that filled. The grains and bags always added up, no click laid a bag or changed another tunnel, no crest that was kept high enough was overtopped, and nothing panicked.
- A click on every tunnel's cell of grounds 1, 19 and 36, the crest raised early and late in each of its three places, and caps laid by night beside a full ring.
- The night's page in Chromium at 23 window sizes, and also touch, double clicks, a lost GPU, "Try again" and random steps. Fill's tooltip hid no length at any size. I had no real phone or GPU, so a "phone" below is a window of that size with a touch screen.

### Bugs

Both start the same way. Open the page, press the bank toe's Ring six times, and hurry until the bank holds.

1. **On a small phone held upright, the cards hide every tunnel.** Use a window of 375 × 553, which is about what a 375 × 667 phone leaves for a page.
   - Right: the tunnels are seen, and a tap fills one. SPEC.md says "Afterward, the hidden tunnels are lit up", and the ticket is about pointing at them.
   - Seen: the cards start in the clay and cover all of the sand, while the figures cover most of the bank. Only the tops of three cracks show clearly, with 30.60 m of tunnel behind the cards. A tap on cell (85, 1) hits a card. Nothing scrolls or can be closed. The cards cover all the sand at 360 × 560 and 320 × 568 too, and from row 14 down at 360 × 640. README.md says that a card blocks a click, but here no tunnel can be clicked at all.
2. **On a small phone held sideways, "Next flood" can't be pressed.** Use a window of 568 × 320.
   - Right: README.md says that "Next flood" follows the first two wins, and that the night waits for a button.
   - Seen: the button lies wholly behind the crest's card, so a tap on it hits the card, and a mouse's click hits Raise. A minute later it's still night, and the winter can't go on without a keyboard or turning the phone. The cards also cover the pace buttons, most of "Start a new winter" and all of the sand. At 640 × 280 they cover half of both ways on.

### For the owner to decide

I saw each of these, and each could be meant. They're on the same night as above, unless they say otherwise.

- **Should "Start a new winter" ask first, or keep off the crest?** At 1280 × 551, a short laptop window, it lies over the crest's middle, just under the hint to click the crest. One click there ends the winter for good. "Next flood" hides the gauge's arrow at that size, and lies over the crest at 844 × 390 and 667 × 375.
- **Should a card block a tunnel on a laptop?** At 1280 × 551 the cards cover the sand from row 13 down, so the click of the ticket's case 2, at (58, 18), hits the crest's card. Of 36 grounds that held with rings of four and two courses, 8 had a tunnel that deep.
- **Should Raise always raise the crest?** Click the crest's left third, and it's 3.95 m. Raise then spends a bag, and it's still 3.95 m, which is too low for the third flood.
- **Is it enough that a click fills near the spot?** About two clicks in five left the marked spot hollow (63 of 153 cells). A click at (85, 1) buries a bag, and fills nothing nearer than 1.00 m. At (81, 3), (82, 3) and (52, 9), the spot stays hollow although filling it would cut nothing off. README.md gives this reading, and the ticket says "as near to the spot as it can".
- **Should a second click be ignored?** A double click at (137, 3) fills the stump's tunnel and then lays a bag. At 1920 × 950, a second click on the bottom edge of "Try again" presses "Next flood", which skips the night's work.
- **Should a click count while the GPU is lost?** One at (45, 11), made while the page says "This page needs WebGPU.", buries a bag once the GPU is back.
- **Should phones say that tunnels can be tapped?** The hint is hidden on them, and in any window up to 480 pixels high, although the ticket asks for it.

## 2027-01-08, second review, of commit 871e09f

I found one small bug, in the tooltips, and none in the rules. The code hasn't changed since the review above, so I didn't repeat its checks.

### What I tried

- The built site in Chromium: the day's layout at 11 phone and tablet sizes, windows from 1 × 1 to 5120 × 1440, several pixel ratios, the other buttons' tooltips, other mouse buttons, Ctrl-click, two fingers and a reload. The GPU was software, and my script handed out the frames.
- That page left alone on Hurry, for over 50 winters. The grains on it added up, its GPU buffers were freed, and it threw no error.
- Outside the browser, over 400 winters that compared the advice and the cards with what the ground was doing. They had rings, tight rings, caps and Fills, and 160 were played at random.
- Bags moved on a crest that has water on it, and caps taken off full pools by night.

### Bug

1. **Cap's tooltip covers Fill and Ring, and takes the click that was meant for them.** Use a mouse, and a window of 1200 × 700. Press the bank toe's Ring six times, and hurry until the bank holds. Rest the pointer on the fence post's Cap until its tooltip shows, move straight up to its Fill, and click.
   - Right: the tooltip gets out of the way, and the click buries a bag and leaves 496 grains missing. That's what happens at 1280 × 720. Fill's own tooltip is tested to block no button.
   - Seen: the tooltip hides that card's Fill and Ring, and the molehill's Fill, and is still there after five seconds. The click only closes it, which leaves 556 missing and none buried. A second click works. It blocks Fill at 1024 × 768, 1250 × 800, 1280 × 551 and 1366 × 580 too. At 600 × 900 it takes a click on Ring by day.

### For the owner to decide

I saw each of these, and each could be meant. They're on the page's first ground, unless they say otherwise.

- **Should the page say "Clear water does little harm" until the bank falls?** Ring the toe six times and the post three, and the bank holds, "1.56 m short". Press Raise and "Next flood". All four cards say "Running clear" under that advice for 9.3 seconds, while 51 more grains go missing. The next words are "A tunnel has reached the river", with the river at 1.78 m. With one course at the post, it takes 3.5 seconds. Of 120 plans with rings and no Fills, 8 ended with no warning.
- **Should laying a bag on the crest splash the river over it?** Build rings of 6, 5, 4 and 2 courses, Fill the toe twice, go on, and Raise once. At 24 seconds, click the crest's left third. For two seconds the page says "The river is coming over the top. Raise the crest!", while the card says "High enough". Take that bag back and lay it again every two seconds, and after 20 repeats "The river has cut through the crest", although the crest was never below 3.95 m, nor the river above 3.72 m. README.md only speaks for a crest that's left alone.
- **Should every kind of press on a tunnel bury a bag?** The middle button does, and so do the mouse's forward button and Ctrl-click, which is a Mac's right-click. A pinch to zoom at 390 × 664 buried two. None can be undone that night.
- **Should a reload lose the winter?** It goes back to the first flood with 36 bags, without asking. README.md says that the game "is saved", but that's only for "Try again".
- **Should an outlet burst after the bank has held?** In 2 of the 160 random winters, on grounds 114 and 218, the molehill's clay gave way by night, when the toe's and the post's open rings had held pools over a meter deep at nightfall. No card warns of that by night, and such a throat never closes. I couldn't make it happen on the first ground.
- **Should buttons stay still when the words change?** At 1024 × 700, the molehill's Ring jumps by 16 of its 29 pixels three times in the first flood. At 768 × 1024, Pause jumps by 21 whenever the advice gains or loses a line.
