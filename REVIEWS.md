# Reviews

## 2027-01-09, of ef9475f

One bug, which needs a large design on floor 13. I found none on the fifteen floors.

### What I tried

All of it was on the built site, in Chromium.

- About 25,000 random keys, clicks, Undos, Redos, Restarts, hints, Way backs and reloads, in 173 games on the hotel's floors and on random designs. After each, the count, wings, places, arrows and jam marks matched a model that I wrote separately. So did the pars, the hints, the notice after each hint, and where Way back went.
- Designs of up to 18 doors, some of them near the concierge's limit. He gives up in under 7 seconds, with no frame much over 100 ms.
- Over a thousand pushes, with Restart, Undo, Redo and reloads.
- Two tabs, damaged saves, full and blocked storage, damaged links, and leaving the site and coming back.
- Double clicks and taps, a held Enter, keys while How to play is open, and phone screens.

### The bug: at Pushes 0, Way back goes forward into the game that you gave up

Open the link that ends `#plan=jjbbbbffbbfbhdchhclhcjbbnfcfbcnjcldbkgieeokanogqgca`, whose par is 6. Each case starts with nothing saved. Let the concierge finish after each H and B.

1. Press Up, Down, Down, Down, which makes Pushes 2. Press R, and then Right, which only walks. Press H: "The concierge can't see a way from here. Try undoing a few pushes.", and Way back is offered. Press B.
   - **Right:** Pushes is still 0. Way back is for taking pushes back, README.md says that a step with Pushes 0 always counts as one that can be cleared, and no push has been made since the restart.
   - **Seen:** Pushes goes **up** to 2, in the lobby from before the restart, with "Took back 1 push. It can be cleared from here." No push was taken back.
2. Clear the floor with Up, Down, Down, Down, Up, Right, Down, Up, Up, Up, Up, Down, Down, Down, Left, Up. Press R, Right, H, B.
   - **Right:** the same.
   - **Seen:** the cleared floor is back, with Pushes 6, its ending's card, and the same words.
3. Press Right, H, B.
   - **Right:** "Back at the start." is only said with the bellhop at the start, in column 4, row 2, where Hint finds the 6 pushes.
   - **Seen:** it's said, but he's still in column 5, Way back is still offered, and Hint gives up again and asks for pushes to be undone, though there are none.

Nothing is lost, since Redo returns from the first two. Of about 2,600 random designs of 9 to 18 doors, my model found several more where a walk from the start makes the concierge give up. `#plan=ldclhcdhcjfbffcnfbhhcfjbbfcddbhdbfbbjjbnjbmikcgqkgnmea` shows all three cases too, with Down as the walk.

### For the owner to decide

These look deliberate, but could hurt a player.

- **Most pushes back are still charged,** though the ticket asks that all be free. This is README.md's open question. On floor 2, Up, Down gives Pushes 2. In my random games, 1,037 of 1,396 pushes that reversed the last one counted, and the words don't say why.
- **Way back can take a long time, and shows no progress.** On `#plan=bbbdddldgbfbffcjfdbjcfjdecikckaeakeqggoaipakj`, I pushed G counterclockwise from column 1, row 5, and made 19 more pushes at random. Way back then took 45 seconds.
- **One step in a stale tab replaces the other tab's attempt.** Open floor 7 in two tabs. Press Right, Left in the first, and Left in the second, which only walks. Reload the first: Pushes is 0, and Undo is disabled. Likewise, one step on a friend's link ends your attempt at your own design. Neither gives a warning.
- **Clear and then closing the tab loses a design for good.** In a new tab, the board is empty and Undo is disabled.
- **A reload can open another floor.** With one tab on floor 14, open floor 2 in a second. Reloading the first shows floor 2. Reloading while you play your own design shows the last numbered floor. The attempts are kept.
- **With storage full, a message covers the buttons until it's dismissed.** Go to floor 2. At 390x664, "Your changes couldn't be saved on this device." lies over Undo, Redo, Restart and Hint, and at 1280x800 over most of the first two.
- **A link with one wrong letter can open another floor,** as you've already accepted. `#plan=hddffdjfckeoegieea` has par 5, and `#plan=hddffbjfckeoegieea` has par 3.
