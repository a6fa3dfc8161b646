# Reviews

## 2027-01-09, of ef9475f

One bug, which needs a large design on floor 13. I found none on the fifteen floors.

### What I tried

All of it was on the built site, in Chromium.

- About 25,000 random keys, clicks, Undos, Redos, Restarts, hints, Way backs and reloads, in 173 games on the hotel's floors and on random designs. After each, the count, wings, places, arrows and jam marks matched a model that I wrote separately. So did the pars, the hints, the notice after each hint, and where Way back went.
- Designs of up to 18 doors, some of them near the concierge's limit. He gives up in under 7 seconds, with no frame much over 100 ms.
- Over a thousand pushes, with Restart, Undo, Redo and reloads.
- Two tabs, damaged saves, full and blocked storage, damaged links, and leaving the site and coming back.
- Double clicks and taps, a held Enter, keys while How to play is open, and phone screens.

### The bug: at Pushes 0, Way back goes forward into the game that you gave up

Open the link that ends `#plan=jjbbbbffbbfbhdchhclhcjbbnfcfbcnjcldbkgieeokanogqgca`, whose par is 6. Each case starts with nothing saved. Let the concierge finish after each H and B.

1. Press Up, Down, Down, Down, which makes Pushes 2. Press R, and then Right, which only walks. Press H: "The concierge can't see a way from here. Try undoing a few pushes.", and Way back is offered. Press B.
   - **Right:** Pushes is still 0. Way back is for taking pushes back, README.md says that a step with Pushes 0 always counts as one that can be cleared, and no push has been made since the restart.
   - **Seen:** Pushes goes **up** to 2, in the lobby from before the restart, with "Took back 1 push. It can be cleared from here." No push was taken back.
2. Clear the floor with Up, Down, Down, Down, Up, Right, Down, Up, Up, Up, Up, Down, Down, Down, Left, Up. Press R, Right, H, B.
   - **Right:** the same.
   - **Seen:** the cleared floor is back, with Pushes 6, its ending's card, and the same words.
3. Press Right, H, B.
   - **Right:** "Back at the start." is only said with the bellhop at the start, in column 4, row 2, where Hint finds the 6 pushes.
   - **Seen:** it's said, but he's still in column 5, Way back is still offered, and Hint gives up again and asks for pushes to be undone, though there are none.

Nothing is lost, since Redo returns from the first two. Of about 2,600 random designs of 9 to 18 doors, my model found several more where a walk from the start makes the concierge give up. `#plan=ldclhcdhcjfbffcnfbhhcfjbbfcddbhdbfbbjjbnjbmikcgqkgnmea` shows all three cases too, with Down as the walk.

### For the owner to decide

These look deliberate, but could hurt a player.

- **Most pushes back are still charged,** though the ticket asks that all be free. This is README.md's open question. On floor 2, Up, Down gives Pushes 2. In my random games, 1,037 of 1,396 pushes that reversed the last one counted, and the words don't say why.
- **Way back can take a long time, and shows no progress.** On `#plan=bbbdddldgbfbffcjfdbjcfjdecikckaeakeqggoaipakj`, I pushed G counterclockwise from column 1, row 5, and made 19 more pushes at random. Way back then took 45 seconds.
- **One step in a stale tab replaces the other tab's attempt.** Open floor 7 in two tabs. Press Right, Left in the first, and Left in the second, which only walks. Reload the first: Pushes is 0, and Undo is disabled. Likewise, one step on a friend's link ends your attempt at your own design. Neither gives a warning.
- **Clear and then closing the tab loses a design for good.** In a new tab, the board is empty and Undo is disabled.
- **A reload can open another floor.** With one tab on floor 14, open floor 2 in a second. Reloading the first shows floor 2. Reloading while you play your own design shows the last numbered floor. The attempts are kept.
- **With storage full, a message covers the buttons until it's dismissed.** Go to floor 2. At 390x664, "Your changes couldn't be saved on this device." lies over Undo, Redo, Restart and Hint, and at 1280x800 over most of the first two.
- **A link with one wrong letter can open another floor,** as you've already accepted. `#plan=hddffdjfckeoegieea` has par 5, and `#plan=hddffbjfckeoegieea` has par 3.

## 2027-01-09, of 1917b22

One new bug, on the hotel's own floors: a click on an arrow can make the opposite push. The code is the same as in the review above, so its bug and its questions are still open.

### What I tried

I looked where that review didn't. All of it was on the built site, in Chromium, with a new model of my own to compare with.

- Which arrow a click lands on, over the whole of each arrow, in 210 positions without a hint, and along the hints from start to finish on every floor.
- 866 previews on the fifteen floors. Their turns, riders' stops, jams and "After this, every push jams." all matched the model.
- About 2,500 quick keys and clicks without waiting for the doors, mixed with hints, Way back, the Warnings switch, links and the browser's Back. At 51 pauses, the count, places and arrows matched the kept attempt, and no notice was wrong or missing where the model could tell.
- 700 random edits, Undos, Redos and reloads on the drawing board, by mouse and by touch. The design, the buttons and the 111 verdicts that I checked were right.
- Copy link with the clipboard allowed and refused, links with a query, `index.html` or a bad escape, and Back and Forward.
- Tab and Enter, Caps Lock, and the W key in nine other scripts. High contrast, a processor slowed four times, and the ending, the board and How to play at fifteen sizes from 426x266 to 2560x1300.

### The bug: with a hint showing, an orange arrow can push its door the opposite way

It needs a wing that the bellhop can reach from both sides, with the hint on one of them. Each case starts with nothing saved, and happens by mouse at 1280x800 and by touch at 390x800.

1. On floor 5, press H, and then Right, Up, Left, which only walk. Click the middle of the orange arrow just below the bellhop, which points down. It's "Push door A clockwise from column 2, row 1".
   - **Right:** A turns clockwise, with "Door A set off C.", and he ends at column 2, row 3. README.md says to click or tap an arrow to push. That's what the same click does without the hint, and what Tab and Enter do with it.
   - **Seen:** he walks round to the other side of the wing, and pushes A **counterclockwise**, with "Door A turned alone." He ends at column 2, row 1, with Pushes 1. Pointing at the orange arrow previews that wrong push too.
2. It needs no walk after the hint. On floor 9, press Right, Right, Up, Down, Left, Down, Down, Left, Up, and then H. Click the arrow for A counterclockwise from column 2, row 2.
   - **Right:** A turns counterclockwise, and he ends at column 2, row 1.
   - **Seen:** A turns clockwise, and he ends at column 2, row 2. The words are "Door A set off D." either way, so they don't show the mistake.

Over nine tenths of the orange arrow makes the wrong push in both cases. The harm is small: the push that's made is the hinted one, and Undo takes it back.

### For the owner to decide

These fit README.md's rules, but could hurt a player.

- **The concierge can give up on floor 16,** though README.md's limits speak only of a large design. Press Left, Up, Up, Left, Down, Down, Left, Up, Up, Up, Right, Down, Up, Right, Up, Up, Down, Down, Left, Left, Down, Up, Up, Left, Down, Down, Right, Left, Left, Down, which makes Pushes 10. After 8 seconds, Hint says "The concierge can't see a way from here." I then cleared it from there in 12 more. In my model, about 700 of the 30,000 positions nearest that floor's start are past his limit.
- **Leaving a friend's floor loses the way back to it.** Open `#plan=lhcjjhnjbkgqmgkika`, press Up, and press Enter on the ending's card. The board shows your own design, and the link is gone from both the address and the tab's history. You need the friend's message again.
- **Back doesn't leave a link's floor.** On floor 5, paste a link into the same tab, and then press the browser's Back. The address loses the link, but floor 13 stays.
- **On a short phone held upright, the four buttons are below the screen.** At 375x553, on floor 11, they start 547 pixels down, so Undo needs a scroll.
- **W does nothing on a Hebrew keyboard,** since that key types an apostrophe and not a letter. S and Z work there, and so do the arrow keys.
