# Reviews

These have been fixed since: bugs 1 to 3 of the first review, and bug 1 and the headline of the second.

## 2027-01-09, at f23800a

I played the built site in Chromium, by mouse, keys and touch, with reloads, two tabs, Back, full
storage, cut-off logs and a log of 6,000 dives. I looked for overlaps on each screen in 22 windows.

These were right: the headline, badge, leans and "By distance" of 300 random logs, against a model
written from README.md; the painted width and shift of a 50 cm, a 1.7 m and a 6 m animal; double
clicks, a double tap on "Skip", and a held Enter; and nine rounds of practice, which saved nothing.

### Bugs, worst first

For 1 and 2, start with one dive in the log, and fill the site's local storage under another key.

1. **Once the notice has been dismissed, dives that can't be saved are lost without a word.**
   - Input: finish a dive, and dismiss "Your changes couldn't be saved". Finish two more, and reload.
   - Right: a notice for each of the three. README.md says "If a save fails, a notice says so" and
     "No dive is lost quietly".
   - Seen: no notice for the second or the third. The log listed four dives, over "The log is kept in
     this browser only". After the reload it had one.
2. **After one failed save, a tab can stop saving dives even when there's room again.**
   - Input: finish a dive in tab A, which can't be saved. Free the storage. Finish another dive in tab
     B. Go back to A, finish a new dive there, and reload.
   - Right: A's new dive is in the log with B's, since there's room, and "Finished dives are kept in
     the browser". Without B's dive, both of A's are saved.
   - Seen: A never showed B's dive, and saved neither of its own, so the reload lost both. If the first
     notice had been dismissed, there was no other.
3. **Back can undo calls, and give skips back.**
   - Input: answer two sightings, and wait at the third's look. In that tab, open the game by another
     of its addresses, such as `/index.html` or `/?from=link`. Resume, skip twice and answer three
     more. Press Back, sway, and reload.
   - Right: "Resume at sighting 6", with five calls and no skips left. Leaving doesn't give a skip
     back, and TICKET.md says "No dive has more than two skips".
   - Seen: Back showed sighting 3 again, with the animal that had been skipped. The first sway offered
     "Skip (2 left)", and cut the saved dive from five calls to two. The reload offered "Resume at
     sighting 3". Going by way of another site does the same, but there Chromium hands even a plain
     page its old session storage.
4. **Asking for reduced motion does nothing until a reload.**
   - Input: open the page, and then turn on reduced motion.
   - Right: it goes still. "If you've asked for reduced motion, nothing drifts, ripples or sways by
     itself."
   - Seen: the opening scene kept moving, and so did a dive that was begun afterward.
5. **Two labels overlap in the view from above.**
   - Input: at 1024 by 768, call a 6 m animal 1 m, or 30 cm.
   - Right: both can be read, as they can at 1280 by 800.
   - Seen: "You: 3 m away" runs 9 pixels into "From above", and "You: 90 cm away" 16. A guess of 30 cm
     also overlapped at 834 by 1112, 900 by 520 and 1024 by 600.

### For the owner to decide

- **A rail's third animal can be called without looking.** Its distance is known, and by calculation
  one fixed guess for that distance is good about 64% of the time, against 22% for an unknown one.
  That's close to the two in three that make a sway enough, and it applies to a third of the calls.
  Skipping doesn't hide it: six skips of a far third animal brought six far ones.
- **A log that's cut short hides all its dives.** With its last two characters gone, ten whole dives
  were set aside, and the page has no way to get them back. They're also still stored after "Erase the
  log", which says "Every dive in it will be gone for good".
- **Some play is dropped without a word:** the calls of a duplicated tab that finishes second, an
  unfinished dive whose tab is closed, and one that can't be read.
- **A skip that couldn't be saved is undone by a reload,** which brings back its animal and the skip.
- **A key that's still held at "Next sighting" starts the new look,** though one held at "Skip" doesn't.
  The console has just invited the player to sway again, so it's easy to do.
- **A and D go by their places on a US keyboard.** On a French one, the key marked A does nothing.

## 2027-01-09, a second review, at 2abcd5f

The code is as it was for the review above, so its findings aren't repeated. I played the built site
in Chromium, with touch emulated, and tried what it hadn't: keys held across menus and dialogs, double
taps that change the screen, two fingers, text that's painted on the canvas (in 29 windows), large
text, forced colors, blocked and cleared storage, a frozen tab, and nine odd saved logs.

These were right: those cases of storage, and a log that was damaged twice, which kept both old texts;
sorting the table; and the painted labels of the guess, the truth and the portrait. In 1,885 random
clicks, drags, keys, reloads and resizes, seven dives were each logged once, no call changed, no skip
came back, and nothing panicked. Memory stayed level over 1,000 changes of screen.

### Bugs, worst first

1. **A key that's let go while one of practice's menus is open stays held, and uses up a dive's looks.**
   - Input: leave a dive at a look that hasn't begun. In practice, hold D, click "Rail", let go of D,
     and close the menu. Press "Leave" and then "Resume", and touch nothing.
   - Right: 0 cm and 6.0 s until the player moves. README.md says "You have six seconds from your first
     move". That's what happens if D is let go before the click.
   - Seen: the clock started at once, the camera ran to its right stop, and the look ended with "You
     swayed 40 cm". Holding A didn't bring the camera back. The next sighting went the same way, and it
     stopped once D was pressed again. It's the same with ← and "Distance", and in a new dive.
2. **On a phone, a double tap on "Resume" replaces the guess that was saved.**
   - Input: at 390 by 800, leave a dive with its guess at 4 m. On the opening screen, tap "Resume at
     sighting 3" twice in the middle, 0.15 seconds apart.
   - Right: 4 m, since the guess "is as you left it". A double click with a mouse keeps it.
   - Seen: the guess became 1.75 m, and was still that after a reload. The same happened at 360 by 640,
     390 by 664, 412 by 915 and 768 by 1024. At 844 by 390, a double tap on "Practice" opened it with
     the slider at 6.8 m, and not 1.7 m.
3. **In a short, wide window, the opening scene's distances are cut off.**
   - Input: open the page at 844 by 330, as on a phone on its side with the browser's bars showing, or
     at 1280 by 520.
   - Right: "1.8 m away", "5.4 m away" and "16.2 m away" can be read, as they can at 844 by 390. They're
     the scene's explanation of why the three look alike.
   - Seen: the bottom of the canvas cuts through all three, and at 844 by 330 only their tops show.
     They're also cut at 932 by 340, 1366 by 520 and 1920 by 600.

### For the owner to decide

- **The headline can still contradict "By distance".** Take five dives that use the whole of each rail,
  with every near and middle call right, and four, three and two far calls right on the 10, 30 and 80 cm
  rails. The log says "You judge well with about 10 cm of sway", with the badge, above "Far animals:
  Nothing is enough yet". That follows the rules, but it's the very pair that the ticket "Mend the
  headline" complained of. With only the near calls right, "No sway has been enough yet" is above "Near
  animals: About 10 cm is enough".
- **After a guess is dragged with the mouse, the arrows and Enter do nothing,** since the slider has
  lost the focus. The console suggests that drag.
- **A second Enter on "Resume" fires the lasers** if the dive was left at a guess, and that call stands.
- **A thumb that rests on the water halves a drag.** A drag of 20 cm moved the camera 10.
- **Large text and forced colors are only partly readable.** With the browser's font at 24 pixels, at
  390 by 800, "Fire the lasers" loses its ends and "Leave" is partly off the screen. With forced colors
  on white, the labels of the log's charts and of the view from above are very faint.
