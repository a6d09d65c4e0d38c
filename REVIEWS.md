# Reviews

## 2027-01-09, of e31bc2f
**Tried.** In scenes: checklist changes with the form open, left, reloaded or closed; two tabs; lost replies; a server restart and a retired station during an audit; ended sessions and an offline sign-out on a shared tablet; a fast clock; and the longest names on a phone. On the built server: a stranger, one supervisor submitting eight times at once, absurd page numbers, and 28,800 audits at 300 stations, where no query that I tried took over 140 ms. I didn't try restoring a backup. I found no wrong pair or ranking, and no way round the seal beyond those that README.md names.

The cases use the tests' small plant, whose checklist is Gloves, Torque and Tidy.

### Bugs, worst first
**1. One changed question keeps a whole unfinished audit from being put back.**
- *Input:* At Doors, Tom fails Gloves with the note "Torn", passes Torque and Tidy, and goes to Today. Torque's standard is then edited, and he presses Audit again a few seconds later.
- *Right answer:* Gloves and Tidy are as he left them, and the form says "2 of 3 answered", as it does if it stays open during the edit. NOTES.md says that an unfinished audit is put back within its two hours, and that after a change to the checklist he answers what's new.
- *What it did:* The form is blank and says "0 of 3 answered". His answers are only quoted, under "These couldn't be put back", with a Discard button, so he has to enter every verdict and note again. It's the same if the question is reworded or retired, if he closes the tab, or if it's in the background during the edit and is then reloaded.

**2. "Has rewording helped?" cuts each standard short, so different wordings look the same.**
- *Input:* Give Torque the standard "The wrench has a calibration label that is in date, its setting matches the work instruction at the station, and the last five bolts are tight." Change its end to "measure 12 Nm, and carry a paint mark.", and open Torque under Disagreements.
- *Right answer:* Each wording's whole standard. The list is there to compare them, and the owner has already asked for the same fault to be mended in an action's history.
- *What it did:* At 390 px both read "The wrench has a calibration label that is in date, its set…", with no way to see the rest there. At 1280 px the newer is cut at "measure 12 …". A retired question's standard is cut in the same way under Setup.

**3. An answer that has been dropped still runs the two hours, and fresh answers are then lost.**
- *Input:* At 10:00 Tom fails Torque and answers nothing else. Torque is reworded, and his open form is blank again, with "0 of 3 answered". At 11:58 he passes all three, and waits three minutes.
- *Right answer:* He can submit until 13:58. NOTES.md says that the time for which a blank form stood open doesn't count, and every answer on this one is three minutes old.
- *What it did:* It hides his answers, says "These answers are over two hours old", and offers only "Start again".

**4. A long word in a station's name runs off a phone's screen.**
- *Input:* Name a station "Türinnenverkleidungsvormontagestation vorne links außen 12a", and open its audit form or a report at 390 px.
- *Right answer:* The name wraps, as it does on Today.
- *What it did:* The heading runs past the edge after "Türinnenverkleidungsvormonta", and both pages scroll sideways.

### Gaps for the owner to decide
I saw each of these. README.md or NOTES.md names all but the first of the clock's.
- **A fix's note can give away today's answer.** Tom fails Torque on Monday and again on Tuesday, and reports the fix "Failed again this morning, wrench replaced". Sven's blank form on Tuesday shows that under Torque, and he's then paired with Tom. Should a fix's note wait until the reader has audited that station, or until midnight?
- **A fast clock on the server still does harm once it's put right.**
  - Answers that are entered while it's five hours fast were accepted six real hours later, despite rule 9. The server takes any start time in the future, even one in 2099.
  - Tom audits on Monday while it's two days fast. Sven's audit on Wednesday is paired with that one, and shows a disagreement.
  - If it passes midnight for a minute on a day that has an audit, seniors can't audit any station for the rest of that day.
- **A tablet that's offline goes on showing answers.** Tom's report could still be read an hour after he left it.
