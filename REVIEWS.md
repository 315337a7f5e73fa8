# Reviews

## 2027-01-08, of 7b8c9bc

I read all the code, and drove the page in the simulated browser and in Chromium. I tried merges and
corrections between two browsers, a second tab during a dialog, holds and lifts, Undo and Replace,
double clicks, and a full device. I also tried files that were empty, cut short, doubled, or edited
to release too early, odd names and long notes on a phone, 60 regions with 30 local steps, and 400
random steps. Nothing panicked or took minutes, and no proved rule broke. I found two small bugs.

Unless it says otherwise, each case starts from the example, launching on Thu 4 Mar 2027, with the
rehearsal at 07:20. Browser B has opened A's file by Replace. Times are in UTC.

### Bugs

**1. After a merge, the Log can have an announcement go out before its region is live.**
- Input: A ticks off "Lift the review embargo" and India's crash check. B marks "Now live in Japan
  and India" as not done, retitles it "Now live in Asia and Europe", and ticks Europe in its form.
  Still at 07:20, B opens Europe, and then releases the announcement. They swap files, and both
  choose B's version of it.
- Right answer: the Log, newest first, has the release above "Europe went live", as B's did before
  the merge. SPEC.md says that no announcement is released before its regions are live, and the
  launch report is written from the Log.
- What it did: both Logs have "Europe went live" as the newest entry, and the release three lines
  below it. Both say 07:20, so the order is all that a reader has to go by.

**2. A real handover's words are lost, with no warning, when another tab starts a rehearsal.**
- Input: in one browser, end the rehearsal. At 15:00 by the real clock, start Helsinki's handover,
  press Continue, and type a message. In a second tab, press Rehearse.
- Right answer: the message is kept, or the page asks before it's discarded. It's real work.
  README.md allows a silent loss only for Cancel, and for a dialog whose rehearsal has ended.
- What it did: the dialog closed, with no question or notice. After Undo in the second tab, the
  first was back in real time, and the handover opened with its message empty.

### For the owner to decide

I saw each of these. They follow the rules as written, or look deliberate, but could hurt a user.

1. **A region can go live again after both studios have taken everything back.** At 12:20, both
   have Europe and Brazil live. A marks Brazil's opening as not done, while B releases "Europe and
   Brazil, come and play". B merges A's file, and then marks the release as not done. A merges B's
   file. Brazil is "Live since 12:20" on A, though nothing released names it. A's preview says
   "Brazil went live", with no warning that this undoes A's own Mark as not done.
2. **Change time can undo another studio's Mark as not done.** Both have Europe live. A changes the
   time to 07:05, while B marks the opening as not done. B merges A's file, and Europe is live
   again. The preview lists it as an ordinary opening.
3. **An older file can bring back a corrected time, if both studios ticked the step.** Each opens
   Europe at 07:20. At 08:20, A changes its time to 07:40, and merges B's earlier file. Europe is
   "Live since 07:20". The preview does list that. README.md gives a release as the only exception.
4. **A hold whose day has passed can bring a region forward, into the night.** A holds Brazil to
   Fri 5 Mar. B holds it twice, to Mon 8 Mar, and lifts that on Sat 6 Mar at 06:20, so it opens on
   Monday. B merges A's file, and Brazil is "Ready to open" at 03:20 on Saturday, its time. The
   preview says that it would "be held to Fri 5 Mar". Go live does ask first.
5. **A handover's note can miss the studio that has the step.** On A, Seoul hands over India's
   lunchtime push with "Do not send: link is broken". On B, which hasn't had that file, Helsinki
   hands the step over at 15:20. B then merges A's file. The note is in the Log, but isn't in the
   preview or anywhere in the control room.
6. **A moved announcement can be left days late, with no flag.** Hold Brazil twice, and move "Out now
   worldwide" to Mon 8 Mar. Lift the hold at 20:00 on Thursday, so that Brazil opens on Friday. The
   announcement stays on Monday, and Needs attention doesn't mention it.
7. **Removing a held region takes its hold and the reason out of the Log.** Untick North America in
   "Out now worldwide", hold it, and remove it in Plan. A merge warns of this, but the form doesn't.
8. **Replace can switch a studio from real time to a rehearsal.** B ends its rehearsal, and opens A's
   file. The dialog says "The file's rehearsal is ignored, since you aren't rehearsing". After
   Replace, B is in that rehearsal, so what it ticks off next is forgotten when that ends.
9. **One forgotten tick can make a hold last a week.** Add a local step for 09:00, 7 days before
   opening, and leave it open. Hold then offers Brazil Thu 11 Mar, and no sooner morning.
10. **An opening that's undone comes back.** A opens Europe, B merges A's file, and A presses Undo.
    B's next file makes Europe live on A again. README.md says so, but the page doesn't.

## 2027-01-08, of 70bd5f8

This is a second look at the same code, away from the cases above. I read it all, and drove the page
in the simulated browser and in Chromium. I tried the plan's forms and skills, mistyped years, late
handovers, two holds on one region, a launch that slips, another game's file, and daylight saving. I
also tried UTC+14 and UTC−12, a 30-minute night shift, Checklist's search, a held Enter key, double
clicks in dialogs, control characters in notes, and a file with a byte order mark. A merge of 637
steps with 15 handovers in each copy took seconds. Nothing panicked, and no proved rule broke. I
found four small bugs, and didn't try the earlier two again.

The cases start as in the review above.

### Bugs

**1. A step that a studio finishes in its own late handover is logged as another studio's work.**
- Input: go on to 08:05, five minutes after Seoul's shift. Press Hand over late on Seoul's desk,
  which says "Finish each step, or pass it on". Press Done on India's crash check, and hand over.
- Right answer: the step is logged as Seoul's, or as nobody's. It was ticked off in Seoul's own
  handover, and never passed to Helsinki. The launch report is written from the Log.
- What it did: the Log has "Finished “Check crashes and purchases (India)” · Helsinki", just below
  Seoul's handover of the same minute. Change time keeps the studio, so setting it to 04:40 gives
  "Done by Helsinki on Thu 4 Mar, 04:40", when Helsinki was closed.

**2. A form silently drops a change to a skill's capitals, even when a merge is refused over them.**
- Input: A gives Helsinki the skill "Legal". B adds a simultaneous step that needs "legal". B opens
  A's file and chooses both, which is refused: "One skill would be spelled as Legal and legal". B
  cancels, edits that step, types "Legal", and saves.
- Right answer: the step needs "Legal", and the merge goes ahead. Nothing else in B's plan has that
  skill, so there's no other spelling to match.
- What it did: the form closed as if saved, the step still needed "legal", and the merge was refused
  again. A studio's form does the same. It works only if B first saves some other skill, such as "x".

**3. The page can download a launch that it then refuses to open.**
- Input: mistype launch day as 2072-03-04, and save. Give "Start the harvest festival" its true date,
  2027-03-04. Correct launch day to 2027-03-04, download the launch, and open that file in B.
- Right answer: the file opens, or else the second edit to launch day is refused. A file is the only
  backup, and the only way to reach another studio.
- What it did: it accepted the edit, and moved the step to 1982, a year that shows only in its form.
  The download gave no warning. B got "That isn't a launch file, or it breaks the launch's rules",
  which doesn't say which step to mend.

**4. The timeline hides one of three steps that share a minute.**
- Input: add two simultaneous steps at 20:00 on launch day, both needing Community.
- Right answer: "Everywhere at once" has three pins at 20:00, or some sign that there are three.
- What it did: it shows two, both Montréal's. The uncovered "Send day-one numbers to the press" is
  exactly under one of them, so that lane looks covered. Needs attention does still list it.

### For the owner to decide

I saw each of these. They follow the rules as written, or look deliberate, but could hurt a user.

1. **Lift hold also ends a hold that the control room never showed.** B holds Brazil for "No age
   rating yet". At 07:35, A holds it for "Payments are failing", and merges B's file. Needs attention
   gives only A's reason, though the preview and the Log have both. One Lift hold ends both holds,
   with no question, and does so on B too after the next merge.
2. **"Out now worldwide" can go out while a region is held.** Add a region, Nigeria, and hold it. Hold
   says "No announcement becomes untrue", since that announcement names only the first five regions.
   It can be released at 15:00. Adding a region doesn't point out announcements that named them all.
3. **A step can be left a week early when the launch slips.** In real time, A moves launch day to
   Thu 11 Mar, while B adds "Turn off the beta servers" on 4 Mar. B merges, taking all from the file
   but that step. It stays on 4 Mar, and neither the preview nor Needs attention points that out.
4. **Another game's file can make a region live.** Two launches are each made by editing the example,
   in real time. Europe is open in the old game. The new game, due on 3 Jun, merges that file with
   All from here. Its Europe is now live. The preview lists an ordinary opening, with no warning.
5. **A rehearsed handover reads as real in chat.** Hold Brazil in a rehearsal, and press Copy for chat
   in Seoul's handover. The text says "Brazil is held until Fri 5 Mar", and never mentions a rehearsal.
6. **Closing a live region leaves no record, and its checks stay done.** Open Europe, and do its crash
   check. To hold it, the opening has to be marked as not done, so the Log no longer says that it was
   ever live. It reopens on Friday with no smoke test or crash check to do.
7. **A desk asks for a region's lunchtime push though the game hasn't opened there.** Leave Europe
   closed until 12:00. Its push is under Helsinki's Now as "30 min late", with nothing to say that it
   should wait, and Done asks nothing.
8. **"This device" can be an hour out for launch day.** In Toronto on 1 Mar, in real time, set launch
   day to 18 Mar. Show times in "This device (UTC−5)", and enter a step for 12:00. The clocks change
   on 14 Mar, so in a rehearsal of launch day the same zone shows that step at 13:00.
9. **A mistyped year is hard to see.** Date "Start the harvest festival" 2028-03-04. Plan lists it as
   "Sat 4 Mar, 17:00", and Needs attention says nothing. The timeline says "Beyond this week: 1 step".
10. **A correction can put an opening inside a hold.** Hold Europe at 07:20. At 08:20, lift the hold,
    open Europe, and change its time to 07:40. The Log has it go live before the hold was lifted.
11. **An undone lift comes back too.** A holds Brazil and lifts the hold, B merges A's file, and A
    presses Undo. B's next file lifts the hold on A again. The preview lists that, but README.md's
    list of what Undo can't recall leaves out lifts.
12. **Removing an open step takes its handover notes out of the Log.** Hand over "Lift the review
    embargo" early from Helsinki, with a note, and remove the step in Plan. The form doesn't warn.
