# Reviews

## 2027-01-08, of 7b8c9bc

I read all the code, and drove the page in the simulated browser and in Chromium. I tried merges and
corrections between two browsers, a second tab during a dialog, holds and lifts, Undo and Replace,
double clicks, and a full device. I also tried files that were empty, cut short, doubled, or edited
to release too early, odd names and long notes on a phone, 60 regions with 30 local steps, and 400
random steps. Nothing panicked or took minutes, and no proved rule broke. I found two small bugs.

Unless it says otherwise, each case starts from the example, launching on Thu 4 Mar 2027, with the
rehearsal at 07:20. Browser B has opened A's file by Replace. Times are in UTC.

### Bugs

**1. After a merge, the Log can have an announcement go out before its region is live.**
- Input: A ticks off "Lift the review embargo" and India's crash check. B marks "Now live in Japan
  and India" as not done, retitles it "Now live in Asia and Europe", and ticks Europe in its form.
  Still at 07:20, B opens Europe, and then releases the announcement. They swap files, and both
  choose B's version of it.
- Right answer: the Log, newest first, has the release above "Europe went live", as B's did before
  the merge. SPEC.md says that no announcement is released before its regions are live, and the
  launch report is written from the Log.
- What it did: both Logs have "Europe went live" as the newest entry, and the release three lines
  below it. Both say 07:20, so the order is all that a reader has to go by.

**2. A real handover's words are lost, with no warning, when another tab starts a rehearsal.**
- Input: in one browser, end the rehearsal. At 15:00 by the real clock, start Helsinki's handover,
  press Continue, and type a message. In a second tab, press Rehearse.
- Right answer: the message is kept, or the page asks before it's discarded. It's real work.
  README.md allows a silent loss only for Cancel, and for a dialog whose rehearsal has ended.
- What it did: the dialog closed, with no question or notice. After Undo in the second tab, the
  first was back in real time, and the handover opened with its message empty.

### For the owner to decide

I saw each of these. They follow the rules as written, or look deliberate, but could hurt a user.

1. **A region can go live again after both studios have taken everything back.** At 12:20, both
   have Europe and Brazil live. A marks Brazil's opening as not done, while B releases "Europe and
   Brazil, come and play". B merges A's file, and then marks the release as not done. A merges B's
   file. Brazil is "Live since 12:20" on A, though nothing released names it. A's preview says
   "Brazil went live", with no warning that this undoes A's own Mark as not done.
2. **Change time can undo another studio's Mark as not done.** Both have Europe live. A changes the
   time to 07:05, while B marks the opening as not done. B merges A's file, and Europe is live
   again. The preview lists it as an ordinary opening.
3. **An older file can bring back a corrected time, if both studios ticked the step.** Each opens
   Europe at 07:20. At 08:20, A changes its time to 07:40, and merges B's earlier file. Europe is
   "Live since 07:20". The preview does list that. README.md gives a release as the only exception.
4. **A hold whose day has passed can bring a region forward, into the night.** A holds Brazil to
   Fri 5 Mar. B holds it twice, to Mon 8 Mar, and lifts that on Sat 6 Mar at 06:20, so it opens on
   Monday. B merges A's file, and Brazil is "Ready to open" at 03:20 on Saturday, its time. The
   preview says that it would "be held to Fri 5 Mar". Go live does ask first.
5. **A handover's note can miss the studio that has the step.** On A, Seoul hands over India's
   lunchtime push with "Do not send: link is broken". On B, which hasn't had that file, Helsinki
   hands the step over at 15:20. B then merges A's file. The note is in the Log, but isn't in the
   preview or anywhere in the control room.
6. **A moved announcement can be left days late, with no flag.** Hold Brazil twice, and move "Out now
   worldwide" to Mon 8 Mar. Lift the hold at 20:00 on Thursday, so that Brazil opens on Friday. The
   announcement stays on Monday, and Needs attention doesn't mention it.
7. **Removing a held region takes its hold and the reason out of the Log.** Untick North America in
   "Out now worldwide", hold it, and remove it in Plan. A merge warns of this, but the form doesn't.
8. **Replace can switch a studio from real time to a rehearsal.** B ends its rehearsal, and opens A's
   file. The dialog says "The file's rehearsal is ignored, since you aren't rehearsing". After
   Replace, B is in that rehearsal, so what it ticks off next is forgotten when that ends.
9. **One forgotten tick can make a hold last a week.** Add a local step for 09:00, 7 days before
   opening, and leave it open. Hold then offers Brazil Thu 11 Mar, and no sooner morning.
10. **An opening that's undone comes back.** A opens Europe, B merges A's file, and A presses Undo.
    B's next file makes Europe live on A again. README.md says so, but the page doesn't.
