# Launch Around the Clock

This page is a checklist for launching a game at breakfast time around the world. A producer enters
the regions, the steps, and the shifts and skills of three studios. The page shows each studio what
is now and next in its own time, leads a handover as each shift ends, and warns when a region's
delay would make an announcement untrue.

It runs in the browser with no server, so studios share their work by sending each other a file.
It's written in Stet, whose pages are experimental.

## Try it

Run `stet run --watch`, and open the address that it prints. A first visit opens an example for a
coming Thursday. It's a rehearsal, with its clock stopped at 07:20 UTC, 40 minutes before Seoul goes
home.

1. **Hand over Seoul's shift.** On Seoul's desk, press Start handover. Type a note on one of its
   three unfinished steps, and press Continue and then Hand over. The steps move to Helsinki's desk,
   with your note.
2. **Hold Brazil.** Press Hold beside Brazil on the timeline, type a reason, and press Hold until
   Friday's date. Brazil's steps move to Friday. Needs attention, which is the list under the
   timeline, now flags two announcements as untrue.
3. **Deal with the untrue announcements.** Beside "Out now worldwide", press the button that moves
   it to Friday at 11:00. Beside "Europe and Brazil, come and play", press Reword, change the words
   to "Europe, come and play", clear Brazil's checkbox, and press Save. Both flags go.
4. **Merge another studio's file.** Open the page in a private window, which stands in for Helsinki.
   There, press Done on "Lift the review embargo", and then the Download this launch icon. Back in
   the first window, press the Open a launch file icon, and choose that file. The preview lists the
   finished step, and shows both versions of the announcement that you reworded. Press All from
   here, and then Merge. The Log now has both windows' work.

All of that happens in the **Control room**. **Checklist** has every step in order, **Plan** is
where you enter the studios, regions and steps, and **Log** lists finished steps, handovers, holds
and lifts. For a launch of your own, choose New > Empty plan.

## The rules

A *local-time step* is done in every region by that region's clock, and a *simultaneous step*
happens everywhere at once. An *announcement* is a simultaneous step that *names* regions, by the
checkboxes in its form and not by its title. A *tick* is the record of a finished step, an *untick*
is Mark as not done, and a *correction* is Change time. Both of those are in a finished step's
details.

### What must always hold

1. Every open step has exactly one owner on shift, or is shown as uncovered.
2. An announcement is never released before all the regions that it names are live.
3. Changing the displayed time zone never changes a step's moment or order, or a corrected time.
4. No edit to the plan takes a finished step out of the Log, or changes a released announcement's
   title or regions.
5. A correction never changes which steps are finished, when any is due, or who owns an open one.
6. Lifting a hold never leaves a region due on an unsuitable day, or already four hours or more
   late.
7. No lift ends a hold whose reason Needs attention wasn't showing.
8. A handover passes on all of a shift's unfinished work. The one exception is that a late handover
   never takes back a step that has since been handed over for the same shift or a later one.
9. A merge never loses finished work, a hold or a handover from either copy, unless somebody took it
   back.
10. Two devices that swap files and choose the same plan end with the same real launch. Merging a
    file again, with the same choices, changes nothing.
11. Rehearsed work never reaches the real launch.
12. No step in the timeline's span is hidden by another. Close steps keep their own pins, in rows.
13. Nothing that's done on the page turns a launch whose file opens into one whose file doesn't.

### Owners and handovers

- A step's owner has its skill, and is on shift when it falls due, or now if it's already due. So a
  future step may belong to a studio that's closed now. Where shifts overlap, the studio that came
  in first keeps a step until it hands it over.
- Shifts are the same on all seven days. Clock offsets are fixed, with no daylight saving, so enter
  those of launch week.
- In its last hour, a studio is called to hand over until each of its open steps that's due before
  the shift ends is in a handover of that hour. A handover can also be made early, and can be copied
  for chat.
- Each step keeps its note, and goes to the chosen studio if that has the skill and is on shift as
  the sender's ends. Otherwise it goes to another such studio, or to nobody. The sender keeps it, if
  it's able to, until the receiver is in, and the receiver owns it for the rest of its shift.
- A step that's left behind still goes to a studio that can do it, with a mark for the last studio
  that left it. The mark is "Not in Seoul's handover" if Seoul made one for that shift, in its last
  hour or later, and otherwise "Left by Seoul with no handover". While Seoul is off shift and a step
  has either mark, its desk offers Hand over late, for the shift that ended last.

### Finishing steps

- A region goes live, and an announcement goes out, only when somebody presses its button, and not
  before it's due. Other steps can be ticked off early, or while they're uncovered.
- A late region keeps its day. Go live asks first from four hours after its breakfast, giving the
  day and time there, or if its preparation is unfinished. One question covers both, and is asked
  again if the four hours run out while it's open.
- Work that's finished inside a studio's handover is recorded as that studio's, even after its
  shift. Any other is its owner's if that studio is on shift, and otherwise nobody's.
- A finished step keeps the moment that it was due, and a live region keeps its day. Plan lists a
  finished simultaneous step at that moment, though its form has the time that an untick would give
  it.
- A region's opening can't be unticked while a released announcement names it.
- An edit is refused if it removes a finished step, a region with one, or a region that's named, or
  if it retitles a release or changes the regions that a finished step names. Finished work has to
  be unticked first. A rehearsal's ticks count too, and the refusal says if they're the only ones.
  Any other step, and any region, can be renamed.
- A correction starts from the recorded time, in the zone that was shown as it opened. The details,
  the Log and "Live since" then go by the new time, with the same studio. Among the steps of one
  minute, it goes by when it was first ticked. Saving the recorded time changes nothing.
- A corrected time can't be after the clock's, or break rule 2, though the same minute will do. An
  opening or a release can't be set to before it was due. A refusal says why, and changes nothing.

### Holds and moves

- Any region that isn't live can be held. Its unfinished steps move by whole days, to the first
  later morning that suits it and leaves them all in the future.
- An announcement is flagged as untrue if it names a region that isn't live, and is to open after
  the announcement is due. Move takes it to the first moment, from now on, at which it would be
  true. Put back returns it to its entered time, even if that has passed.
- A lift gives a region its first suitable morning, from launch day on, whose breakfast is still
  ahead at the lift, or less than four hours past. That may be later than the hold's own day. The
  same rule gives its day if launch day or the region is edited afterwards, or the lift is in an
  older save.
- A new launch day moves the simultaneous steps by as many days. Any new time for an announcement
  undoes its move. Holds keep their dates, and show until they're lifted or the region opens.
- After a merge, a region may have several holds. Needs attention gives each different reason once,
  oldest first. A lift ends them all. A new hold replaces them all, so its form starts from those
  reasons, and gains any that another tab brings in.

### Merging

- Opening a file previews what a merge would change, and offers Merge, Replace and Cancel. Merge is
  offered even if nothing would change, since the file may have ticks that a later untick should
  cancel too.
- Where the plans differ over the game, a studio, a region or a step, Merge waits until you choose a
  version of each. A choice lapses if another tab edits that entry. Choosing the file's launch day
  moves no simultaneous step, since each is chosen with its own time.
- A merge is refused, with the reason, if the chosen plan would break rule 4 for work that stays
  finished, or change the regions that such a step names. So if the copies released one announcement
  under different titles or regions, one of them has to untick it first.
- It's also refused if two studios or regions would share a name, something required would be blank,
  an announcement would name a missing region, or two spellings of one skill would come together.
- The earlier of two ticks counts, and so does the later of two lifts, and the hold or move to the
  later time. A move goes if the chosen plan changes the time that its copy had entered.
- Of two handovers of a step, the one for the later shift counts, by the chosen plan's hours, or
  else the one made later. What a studio has read stays read. A tie between ticks or handovers is
  settled arbitrarily, but alike on both devices.
- An untick, a lift and Put back each cancel only what their device knew of, and no older file
  brings that back. What's done again afterwards stands, even in the same minute. A correction
  counts as an untick and a new tick, so it outlasts an untick that never knew of it.
- An opening that a release needs stays, at its old time, even if the other copy unticked or
  corrected it, and the preview says so. It then stays until it's unticked again, even if the
  release is taken back.
- A region that one copy opened while the other held it is live. The preview warns of that, unless
  it opened on the day of a hold that its opener knew of.
- The chosen plan may leave out a held region, with a warning. A removed region's holds leave the
  Log, but stay in the save, and return if a merge brings the region back.
- The Log shows nothing twice. A hold, a lift or a handover that two devices made alike, in the same
  minute, is there once.

### Rehearsals

- A rehearsal is a copy of the launch with a clock that you move yourself, and starts no earlier
  than anything that has really happened. It shares the real plan, as each form warns. When it ends,
  edits to the plan are kept and all else is forgotten.
- The real launches always merge. If both copies are rehearsing, the rehearsals merge too, and take
  the later clock. Otherwise the file's rehearsal is ignored, and this one gets only the chosen
  plan.
- In real time, Replace takes only the file's real launch. In a rehearsal it takes the whole file,
  and the dialog says if that would end the rehearsal. New > Example launch starts a rehearsal even
  from real time.

### Saving, tabs and Undo

- The launch is saved in the browser, and shared by its tabs. A tab that has missed another's change
  catches up, and asks you to try again. A form isn't saved if another tab has changed the same
  entry or tick since it opened.
- Escape, a click outside and a reload ask before they discard what's typed in a dialog. Cancel
  doesn't, and nor does a dialog that closes because another tab has ended its rehearsal.
- One Undo takes back one change, even a merge. Undo doesn't travel, so once a file has carried a
  tick, a correction, a hold, a move or a handover to another studio, that studio's next file brings
  it back. Use Mark as not done, Change time, Lift hold or Put back, which do travel. A handover
  can't be taken back.
- Forms take dates in the years 2000 to 2999. A file is turned away if it breaks rule 2, its
  rehearsal has another plan, or a date in it is *off the calendar*, which runs from 1997 to 3065.
- A change that would break rule 13 is refused, naming any step that's to blame. That includes an
  Undo, and a launch day that would take even a finished step off the calendar.
- A launch that's already off the calendar can be mended in Plan, by giving each such step a new
  date or removing it. Untick a step first if it was finished with that date. Afterwards, restart or
  end a rehearsal that was started in that year.
- Older saves still open and merge. Their lifts travel, but what was unticked or put back before
  merging existed doesn't. Their ticks for removed steps aren't shown and block no edit, but count
  again if a merge brings the step back, unless it's an announcement.

## Known limits

- After a merge, the Log can list a release before its region's opening of the same minute.
- A real handover's typed message is lost if another tab starts a rehearsal.
- A form drops a change to a skill's capitals alone.
- A rehearsed handover that's copied for chat doesn't say that it's rehearsed.
- After a merge, an earlier handover's note on a step can be in the Log alone.
- Undo doesn't recall a lift that a file has carried away.
- A launch that was already saved with a step off the calendar downloads with no warning.

## What's proved, and what's only tested

The proofs are about the functions in site/src/rules, apart from one about saving. They say nothing
of a call that panics. Nothing is proved unless it's listed below. For every rule, these are only
tested: what the page passes to those functions, all that it draws or puts into words, the Log and
its order, the forms, the browser's storage and files, and several tabs. So are Undo, Redo, New and
saving what Replace takes, each of which swaps the whole launch and so can drop finished work.

- **Owners.** Rule 1 is proved, with who can own a step and who keeps one that was never handed
  over. So is that the checklist has each step once, and that an open one is under just its owner's
  Now, its owner's Next or Uncovered. Which of two studios that came in together gets a step is only
  tested.
- **Handovers.** Rule 8 is proved, and so are the call, where each step and its note go, and who
  then owns it, until a later handover, hold, edit or merge. So are when a step is marked as left
  behind, judged by the launch as it is now, and that one which is said to be on its way will get
  there. It's only tested that a studio with nothing to pass on is called, who has a step that was
  passed to nobody or has outlasted its receiver's shift, a mark's studio and words, and when a late
  handover is offered.
- **Finishing steps.** Rule 2 is proved to the minute, for each release that hasn't been unticked,
  and is checked whenever a save or a file is read. Rules 4 and 5 are proved of the saved ticks and
  plan. So are when those functions refuse a tick, an untick, a correction or an edit, which studio
  a tick records, and when an opening counts as late. Which reason a refusal gives is only tested.
- **Time.** It's proved that each step falls due at the time that was entered for it, that the
  checklist is in order of time, and that a moment converts to any zone and back, and keeps its
  order. The rest of rule 3 is only tested, as is the order of steps at the same moment.
- **Holds and moves.** Rule 6 is proved, with the day that a hold or a lift gives, and that neither
  moves a step outside its region. A merge can still bring in a hold to a day that has passed. Which
  announcements are untrue, where Move takes one, and which holds and moves an edit keeps are proved
  too. Rule 7 is proved of a region's list of reasons. That list's order, that the page shows it,
  and when Put back is offered are only tested.
- **Merging.** For one merge, rule 9 is proved, with which tick, hold and move counts. No tick is
  made up, and a canceled one returns only for a release, or because an earlier merge kept it. It's
  also proved when a merge is refused for finished work or a missing region, that a handover stays
  read, that an untick, a correction, a lift or Put back cancels all that its device knew of, and
  that a merge keeps the record of that. **Rule 10 is only tested, and so is that no older file
  brings back a canceled tick,** since the proofs don't cover all that one merge leaves for the
  next. Also only tested are which lift or handover counts, that work done again stands, telling an
  older save's holds apart, building the chosen plan, its other refusals, and the preview.
- **Rehearsals.** It's proved that starting one, or editing the plan in one, leaves the real ticks,
  holds and handovers alone, and that one starts no earlier than those. So are what Replace takes,
  and that a merge makes the real launch from the two real launches and the chosen plan alone. **The
  rest of rule 11, that what's done in a rehearsal stays there, is only tested.**
- **The timeline.** It's proved that each step that a lane is given gets one pin if it's in the
  span, and that pins in one row are at least 26 pixels apart at the width that the rows were worked
  out for. That the page draws them so is only tested, in windows from 240 to 1920 pixels wide.
- **Files.** Rule 13 is checked on every save. It's proved that the function which writes the launch
  is never called against that check, that a file which can be read opens exactly if it passes the
  same check, and exactly which launch days would take a step off the calendar. That a file reads
  back as its launch is only tested, and so is mending one.

The rules are also compared with a plain model on generated plans and work (random_launch.tests).
Merges are compared with another, as three devices open each other's new and old files
(random_merge.tests).

## The code

    stet test       # runs the tests
    stet prove      # proves the claims
    stet release    # writes the site to site/dist

Everything is under site/src, with each file's tests beside it. The code calls a step in one place a
*job*.

- rules/ has the rules, with no vars or views. Start at launch.stet, which explains ticks, holds and
  moves. launch_file.stet decides whether a file opens, and older_saves.stet says what each older
  format lacks.
- promises.stet, model.tests and merge_model.tests say the rules over again in order to check them,
  so keep them apart from the code that they check.
- state.stet makes and saves every change. views/ and editors/ draw the page, and driving.tests has
  the helpers that the page's tests share.

Of Stet's parts, the page uses the starter's look, data_table, undo, uploads, icons, dialog, toasts,
tabs, menus, tooltips, and combobox with its MultiSelect. It leaves out these:

- diff_view marks changed words in a document, but the preview offers a choice of two entries.
- sortable isn't needed, since time decides the order of steps.
- zoomable scales a picture both ways with its labels, but the timeline fits itself to the launch,
  up to a week at a time.
- panes doesn't suit three desks that are equals, and that stack on a phone.
- shortcuts isn't needed, since the page has no keys of its own.
- relative_time follows the real clock, and not a rehearsal's.
