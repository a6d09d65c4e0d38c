# Reviews

## 2027-01-09, of e31bc2f
**Tried.** In scenes: checklist changes with the form open, left, reloaded or closed; two tabs; lost replies; a server restart and a retired station during an audit; ended sessions and an offline sign-out on a shared tablet; a fast clock; and the longest names on a phone. On the built server: a stranger, one supervisor submitting eight times at once, absurd page numbers, and 28,800 audits at 300 stations, where no query that I tried took over 140 ms. I didn't try restoring a backup. I found no wrong pair or ranking, and no way round the seal beyond those that README.md names.

The cases use the tests' small plant, whose checklist is Gloves, Torque and Tidy.

### Bugs, worst first
**1. One changed question keeps a whole unfinished audit from being put back.**
- *Input:* At Doors, Tom fails Gloves with the note "Torn", passes Torque and Tidy, and goes to Today. Torque's standard is then edited, and he presses Audit again a few seconds later.
- *Right answer:* Gloves and Tidy are as he left them, and the form says "2 of 3 answered", as it does if it stays open during the edit. NOTES.md says that an unfinished audit is put back within its two hours, and that after a change to the checklist he answers what's new.
- *What it did:* The form is blank and says "0 of 3 answered". His answers are only quoted, under "These couldn't be put back", with a Discard button, so he has to enter every verdict and note again. It's the same if the question is reworded or retired, if he closes the tab, or if it's in the background during the edit and is then reloaded.

**2. "Has rewording helped?" cuts each standard short, so different wordings look the same.**
- *Input:* Give Torque the standard "The wrench has a calibration label that is in date, its setting matches the work instruction at the station, and the last five bolts are tight." Change its end to "measure 12 Nm, and carry a paint mark.", and open Torque under Disagreements.
- *Right answer:* Each wording's whole standard. The list is there to compare them, and the owner has already asked for the same fault to be mended in an action's history.
- *What it did:* At 390 px both read "The wrench has a calibration label that is in date, its set…", with no way to see the rest there. At 1280 px the newer is cut at "measure 12 …". A retired question's standard is cut in the same way under Setup.

**3. An answer that has been dropped still runs the two hours, and fresh answers are then lost.**
- *Input:* At 10:00 Tom fails Torque and answers nothing else. Torque is reworded, and his open form is blank again, with "0 of 3 answered". At 11:58 he passes all three, and waits three minutes.
- *Right answer:* He can submit until 13:58. NOTES.md says that the time for which a blank form stood open doesn't count, and every answer on this one is three minutes old.
- *What it did:* It hides his answers, says "These answers are over two hours old", and offers only "Start again".

**4. A long word in a station's name runs off a phone's screen.**
- *Input:* Name a station "Türinnenverkleidungsvormontagestation vorne links außen 12a", and open its audit form or a report at 390 px.
- *Right answer:* The name wraps, as it does on Today.
- *What it did:* The heading runs past the edge after "Türinnenverkleidungsvormonta", and both pages scroll sideways.

### Gaps for the owner to decide
I saw each of these. README.md or NOTES.md names all but the first of the clock's.
- **A fix's note can give away today's answer.** Tom fails Torque on Monday and again on Tuesday, and reports the fix "Failed again this morning, wrench replaced". Sven's blank form on Tuesday shows that under Torque, and he's then paired with Tom. Should a fix's note wait until the reader has audited that station, or until midnight?
- **A fast clock on the server still does harm once it's put right.**
  - Answers that are entered while it's five hours fast were accepted six real hours later, despite rule 9. The server takes any start time in the future, even one in 2099.
  - Tom audits on Monday while it's two days fast. Sven's audit on Wednesday is paired with that one, and shows a disagreement.
  - If it passes midnight for a minute on a day that has an audit, seniors can't audit any station for the rest of that day.
- **A tablet that's offline goes on showing answers.** Tom's report could still be read an hour after he left it.

## 2027-01-09, of e1840a5
**Tried,** where the review above didn't look. In scenes: Setup, invitations and password resets; two people in the same dialog; role changes during an audit; the browser's history on a shared tablet; odd addresses; other time zones; and most screens at 390, 800 and 1280 px. On the built server, with Chromium: plain HTTP under a LAN name; printing; two admins demoting or disabling each other at once; 40 people auditing at once in a plant of 300 stations; a kill; a second server on the same folder; and a store that was cut short, missing or rolled back. `stet deploy` doesn't run on this machine, so I haven't tried the Dockerfile or out/backup. I found no wrong pair or ranking, and nothing that the server saved wrongly.

The code hasn't changed, so the four bugs above are still open. These cases use the same small plant.

### Bugs, worst first
**1. On a shared tablet, Back gives away a sealed fail, even after signing out.**
- *Input:* On Monday Tom fails Torque and Tidy at Doors. On Tuesday he fails only Torque, presses "See its action" on his report, goes to Today and signs out. Sven signs in on that tab, and presses the browser's Back button twice.
- *Right answer:* Sven learns nothing of Tuesday's answers. Rule 14 says that no address or refusal about actions gives one away, and README.md offers signing out as the way to make a shared device safe.
- *What it did:* It shows Torque's action, and then Tom's sealed report of Tuesday. A report only links to the action of a question that was failed, so Sven can tell that Tom failed Torque today. He can then audit Doors, and is paired with Tom. If Tom's fail opened a new action, the first Back says "There's no such action.", which still tells Sven that something was failed.

**2. A printed calendar leaves out the last third of the month.**
- *Input:* Open January's calendar in Chromium, and print it on A4 in portrait.
- *Right answer:* All 31 days, as in landscape.
- *What it did:* The sheet is headed "January 2027", and its table ends neatly at the 20th. Nothing says that the other eleven days are missing.

**3. A report runs a note's lines together, which can change what it says.**
- *Input:* Tom fails Torque with a note of two lines, "Loose: bolt 1" and "2 and 3 are fine".
- *Right answer:* Two lines, as he typed them and as the action's history shows them.
- *What it did:* His report says "Loose: bolt 1 2 and 3 are fine". "The latest disagreements" does the same. A standard that's written as a list is also run together, on reports and on its question's screen.

**4. Searching the stations for a person finds none of theirs.**
- *Input:* Assign Tom to a station. Under Setup, search the stations for "tom", as a manager would to hand his stations over.
- *Right answer:* That station, since its row shows his name under "Team leaders".
- *What it did:* "No results".

**5. When two people change an action's owner, the second is shown an account's id.**
- *Input:* Sven and Mia both open "Change owner or date". Sven makes Tom the owner. Mia then chooses Sven, and saves.
- *Right answer:* It names Tom, since she has to choose between "Keep mine" and "Use theirs".
- *What it did:* It says "This changed to “m0668a13e0a0b8836a40a2172ff6c7e46” while you were editing." The same clash over a station's auditors is labeled "Auditor ids". Nothing is lost in either.

### Gaps for the owner to decide
I saw each of these. NOTES.md names the first three.
- **A reload after the session has ended loses an unfinished audit.** Tom is called away for 20 minutes, reloads the page, and signs in again. His form is blank, with no word of why, though its two hours had hardly begun.
- **Retiring a station and putting it back wipes its missed days.** Doors was overdue, with seven missed days on the calendar. Mia retired it, which asks for no confirmation, and put it back two seconds later. It was no longer overdue, and all seven marks were gone.
- **Going back to older data lets a senior audit with the answers known.** I started the server on a copy of its folder from before Sven's audit. He had seen Tom's answers, and his disagreement was replaced by a second audit that had none.
- **Some names can't be corrected.** Nothing changes a person's name once they've accepted. A line with two stations can't go straight from "Trim" to "TRIM": each edit seems to save, and the old spelling stays.
- **Some names can't be told apart.** Two team leaders called Thomas Müller look the same under "Audited by". Stations of one name on different lines look the same under "The latest disagreements" and "Your latest comparisons".
