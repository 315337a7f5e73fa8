# Launch Around the Clock

A checklist for launching a game at breakfast time around the world, with three studios that pass
the work from shift to shift. It runs in the browser, with no server. It's written in Stet, whose
pages are experimental.

    stet run --watch    # serves the page
    stet test           # runs the tests
    stet prove          # proves the claims
    stet release        # writes the site to site/dist

## Using it

A first visit opens an example, stopped 40 minutes before Seoul goes home.

- **Control room** shows each region under its own sky, what needs attention, and what each studio
  has now and next in its own time. In the last hour of a shift it leads that studio through its
  **handover**. **Hold** previews a region's new morning and the announcements that would become
  untrue, which you can then move or reword.
- **Checklist** has every step in order. **Plan** is where you enter the studios, regions and steps.
  **Log** lists finished steps, handovers, holds and lifts.
- A finished step's details offer **Change time**, for work that was ticked off at another time than
  it was done.
- A **rehearsal** is a copy of the launch with a clock that you move yourself. End it to work by the
  real clock. Edits to the plan are kept, and all else that you rehearsed is forgotten.
- The launch is saved in this browser, and shared by its tabs. To get it to another studio, download
  it and send the file, or copy a handover for chat.
- Opening a file shows a preview of what a **merge** would change here, with Merge, Replace and
  Cancel. One Undo takes back a merge.
- **Undo doesn't travel.** If a file has carried a tick, a corrected time, a hold, a move or a
  handover to another studio, undoing it here leaves it there, and that studio's next file brings it
  back. Use Mark as not done, Change time, Lift hold or Put back, which do travel. A handover can't
  be taken back.
- A tab that has missed another's change catches up, and asks you to try again. A form isn't saved
  if another tab has changed the same entry since it opened.
- Escape, a click outside and a reload ask before they discard what's typed in a dialog. Cancel
  doesn't, and nor does a dialog that closes because another tab has ended its rehearsal.

## The rules

The rules are in site/src/rules, which has no vars or views. The proofs are about calls that return,
and say nothing of one that panics.

**Every open step has exactly one owner on shift, or is shown as uncovered.**
- Proved (schedule.stet, studio.stet, launch.stet): the checklist has every step of the plan, once.
  An open step's owner has the skill that was entered for it, and is on shift by its own clock when
  the step falls due, or now if it's already due. A step is uncovered only if no studio is both. One
  that was never handed over is with the able studio that came in first.
- Proved (schedule.stet): an open step is under its owner's Now if it's due, its owner's Next if it
  isn't, or Uncovered if it has no owner, and in no other list.
- Only tested: which of two studios that came in at the same minute gets a step.

**An announcement is never released before all the regions that it names are live.**
- Proved (launch.stet): in every launch, each region that a released announcement names went live no
  later than the release. No tick, untick, correction, hold, merge or edit to the plan can break
  that. It says nothing of an announcement that has since been unticked.
- Proved (launch.stet): a waiting announcement can be released exactly when it's due and its regions
  are live. A region can open exactly when it's due, which is never before breakfast on launch day,
  or on the day that it's held to. A tick or an untick changes no other tick, nor their order.
- Proved (launch.stet): an untick is refused only for a region that a released announcement names.
  An edit is refused only if the plan would lack a finished step or a named region, a released
  announcement would have another title, or a finished step would name other regions.
- Checked each time that a saved launch or a file is read: one that breaks the rule is refused.
- Only tested: which reason a refusal gives.
- "Names" means the regions that are ticked in the announcement's form. Its title isn't read.

**Finished work stays on record.**
- Proved (launch.stet): no change to a launch takes a finished step out of its plan, or changes a
  released announcement's title or the regions that it names. Only an untick takes back a tick, and
  only a correction changes one, in nothing but its time and its stamp for merging. A merge makes a
  new launch, and has its own claims, below.
- Proved (session.stet): an edit in a rehearsal keeps the finished work of both launches.
- Only tested: that the Log then shows the same finished work, and how Plan lists it.
- An older save may have ticks for steps that were removed. They aren't shown, and block no edit.

**Correcting a time never changes which steps are finished, when any is due, or who owns one.**
- Proved (launch.stet): a correction gives one tick the time that was asked for, and keeps its studio.
  The same steps are finished, every step is due when it was, and each has the same owner at every
  moment. A refused one changes nothing, and nor does the recorded time.
- Proved (launch.stet): another time is accepted exactly if the step is in the plan, its tick is the
  one that was seen, the time isn't after the clock's, an opening or a release isn't before it was
  due, and no release would come before the opening of a region that it names.
- Proved (launch.stet): it cancels exactly the step's ticks that stand on its device, as an untick
  does, and leaves just the new one. The claims on a merge, below, count it as those two things.
- Only tested: that the form turns its date and time into the right moment in the displayed zone,
  which reason a refusal gives, that the details, the Log and "Live since" follow, and that no older
  file brings back an opening's old time unless a release needs it.

**Changing the displayed time zone never changes a step's moment or order.**
- Proved (clock.stet, schedule.stet): a moment's day and time in any zone convert back to that same
  moment, two moments read in their true order in every zone, and the checklist, which is worked out
  with no zone, is in order of time.
- Proved (launch.stet): an open local step falls due when its region's clock shows the day and time
  that were entered, and a simultaneous one at the moment that was entered, or that it was moved to.
  A finished step keeps the moment that it was due, and a region keeps the day that was recorded for
  it as it went live.
- Only tested: the order of steps at the same moment, putting days and times into words, and that
  choosing a zone, or saving a form under another zone, leaves the launch as it was.

**A hold moves a region's steps to its next suitable morning, and flags what becomes untrue.**
- Proved (launch.stet): any region that isn't live can be held. It moves to the first later day that's
  one of its suitable weekdays and leaves all its unfinished steps in the future. Those steps move
  by that many whole days, and no other step moves. The regions that count against an announcement
  are exactly those that it names, that aren't live, and that are to open after it's due.
- Proved (launch.stet): lifting a hold moves that region alone, to its first suitable morning from
  launch day on that's less than four hours late at the lift. Until it's held again or opens, the
  same rule gives its day under any later plan.
- Proved (launch.stet): an untrue announcement moves to the first moment, from now on, at which it
  would be true. Moving one, or putting it back, changes nothing else. An edit to the plan keeps every
  tick, hold, lift and handover, and keeps a move unless it removes that announcement or changes its
  time.
- Proved (launch.stet): a waiting opening counts as late exactly from four hours after it's due.
- Only tested: that Go live then asks first, when putting an announcement back is offered, and that
  the Log has every hold.

**A handover passes on all of a shift's unfinished work.**
- Proved (briefing.stet): a handover lists exactly the open steps that the studio owns and that fall
  due before its shift ends. A late one leaves out any that have since been handed over for that
  shift or a later one. In its last hour a studio is called until each of those steps is in a handover
  of that hour, and one that has them all ends the call.
- Proved (briefing.stet, launch.stet): each step keeps the note that was typed, and goes to the studio
  that was chosen if that one has the skill and is on shift as the sender's ends. Otherwise it goes
  to one that is, or to nobody if none is. The receiver then owns it for all of that shift. Until the
  receiver is in, the sender keeps it, if it's able to. No other step changes hands.
- Proved (schedule.stet): a step is marked as left behind exactly when a studio that doesn't own it
  now would have had it as its last shift ended, going by the launch as it stands, and the step's
  latest handover, if any, was for an earlier shift.
- Proved (schedule.stet): a studio counts as having handed over its last shift if it did so in that
  shift's last hour or later, and never for an earlier handover, or another studio's or another day's.
  That the mark's words follow from this is only tested, and so is a shift whose hours were edited.
- Proved (schedule.stet): a step is said to be on its way to a studio only if it's due before the
  sender's shift ends, and that studio will own it then.
- Only tested: who has a step that was passed to nobody, or once its receiver's shift is over, which
  of several studios the mark names, that a studio with nothing to pass on is called, who is asked to
  read a handover, its list of things to watch, and when a late one is offered.

**A merge never loses finished work, a hold or a handover, unless somebody took it back.**
- Proved (launch.stet, merge.stet, by the words in promises.stet): a step that either copy finished is
  finished at that time or earlier, unless that very tick was marked as not done or corrected. No
  tick is made up, and the only canceled one that can return is an opening that a released
  announcement names.
- Proved (the same): two launches fail to merge exactly when the chosen plan lacks such a step,
  changes the regions that it names or a release's title, or names a region that it lacks.
- Proved (the same): a region has a hold exactly if one was neither lifted nor replaced in either
  copy, and it's the one to the latest day. An announcement is moved exactly if a move wasn't put
  back and its copy's entered time is kept, and it's to the latest such time. Every past hold, lift
  and handover stays on record, and a handover stays read by whoever had read it.
- Proved (launch.stet): an untick or a putting back cancels exactly the ticks or moves that stand on
  its device, a lift ends each hold that stands there, and a merge remembers what either copy
  canceled.
- Proved (session.stet): the merged real launch is the merge of the two real launches alone. There's
  a rehearsal afterwards exactly if this copy had one. It's the merge of the two rehearsals, at the
  later clock, or of this one with itself if the file has none.
- Only tested: **that two devices end with the same launch, and that merging again changes nothing.**
- Only tested: that a rehearsal merged with itself gets only the plan, that a tick, hold or move that
  lost to another can count later, that an opening returns only if it's needed, which lift and which
  handover count, telling an older save's holds apart, and that the Log shows nothing twice.
- Only tested: listing the plans' differences, building the chosen plan, the forms' other rules, and
  all that the preview says.

The proofs stop at those functions. What the page passes to them and all that it draws is only
tested, and so are turning a form into a new plan, saving, several tabs, files, the Log and Undo.
It's proved (session.stet) that starting a rehearsal, or editing the plan in one, leaves the real
ticks, holds and handovers alone, that a rehearsal starts no earlier than any of them, and that a file
opens only if its rehearsal has the real plan. That all else in a rehearsal stays off the real launch
is only tested.

The rules are also compared with a plain model (model.tests), on generated studios, regions, steps and
edits, after each of 40 moves (random_launch.tests). Merges are compared with another
(merge_model.tests), as three devices work and open each other's new and old files
(random_merge.tests).

## The owner's rules

These must always hold:
- No edit to the plan takes a finished step out of the Log, or changes a released announcement's
  title or regions.
- A lift never leaves a region due on an unsuitable day, or already four hours or more late.
- A late handover never takes back a step that has since been handed over for the same shift or a
  later one. It leaves out no other.
- A merge never loses finished work, a hold or a handover from either copy, unless somebody took it
  back.
- Two devices that swap files and choose the same plan end with the same real launch. Merging a file
  again, with the same choices, changes nothing.
- Rehearsed work never reaches the real launch.
- Correcting a time never changes which steps are finished, when any step is due, or who owns an
  open one.
- A corrected time is the same moment in every displayed time zone.

Finished work:
- A step that's finished anywhere can't be removed, nor can a region with a finished step, and a
  released announcement can't be retitled. The refusal says to mark it as not done first. A
  rehearsal's ticks count too, and the refusal says if they're the only ones. Other steps can be
  retitled, and a region that a released announcement names can be renamed.
- Plan lists a finished simultaneous step as finished, at the moment that Checklist gives. Its form
  has the time that it would get if it were marked as not done.
- A step that names no region is ordinary, and can be ticked off early.

Correcting a time:
- Change time asks when a step was really finished, in the displayed zone, starting from the recorded
  time. The step's details, the Log and "Live since" then go by the new time, with the same studio.
- The time can't be after the clock's, and an opening or a release can't be set to before it was due.
- Since no announcement is released before its regions are live, a release can't be set to before one
  of them opened, nor an opening to after a release that names it. The same minute will do.
- A refusal gives the reason, and changes nothing. A correction is also refused if another tab has
  changed that tick since the form opened. Saving the recorded time changes nothing.
- One Undo takes a correction back. In a rehearsal it changes only the rehearsal.
- In a merge it counts as marking the step as not done and ticking it off again at the new time. So no
  older file brings the old time back, the earlier of two corrections counts, and a correction
  outlasts an untick that never knew of it.
- The exception is an opening that's changed to after a release that its device didn't know of. The
  merge keeps the earlier opening for that release, and the preview says so.

Mornings:
- A lift gives a region its first suitable morning, from launch day on, whose breakfast was still
  ahead at the lift, or less than four hours past. That may be later than the hold's own day, and
  the same rule applies if launch day or the region is edited afterwards, or the lift is in an older
  save.
- A region that's simply late keeps its day, and can still open. From four hours after its breakfast,
  Go live asks first, giving the day and time there. One question covers unfinished preparation too.
  If the four hours run out while a question about preparation is open, it's asked again.
- A new launch day undoes moves. Holds keep their dates, and show until they're lifted or the region
  opens.
- Put back may offer a time that has passed, so that the announcement can go out at once.

Handovers:
- A step that's left behind is marked "Not in Seoul's handover" if Seoul made a handover for that
  shift, in its last hour or later. Otherwise it's marked "Left by Seoul with no handover".
- While a studio is off shift and a step bears either mark with its name, its desk offers **Hand over
  late**. That's a handover for the shift that ended last, like any that's finished after its shift.

Merging progress:
- A merge keeps both copies' ticks, holds, lifts, moves and handovers, and the Log shows nothing
  twice. A step that's finished in both keeps the earlier tick.
- Marking as not done, lifting and putting back each cancel only the ticks, holds or moves that their
  device knew of, and no older file brings those back. One made afterwards stands, even in the same
  minute.
- An opening that a released announcement needs stays, even if the other copy took it back. A region
  that one copy opened while the other held it is live. The preview points out both.
- Of two standing holds or moves, the one to the later time counts. Of two lifts, the later counts.
- Where each copy handed over a step, the handover for the later shift decides, or else the one made
  later. What a studio has read in either copy stays read.

Merging the plan:
- The preview shows both versions of the game, a studio, a region or a step that differs, or that
  only one copy has. Nothing is chosen for you, and Merge waits until each is.
- It's refused, with the reason, if the chosen plan would drop a step that the merge leaves finished,
  change a release's title or regions, or break a rule that the forms keep.
- If the copies released one announcement under different titles or regions, the merge is refused
  until one of them marks its release as not done.
- The chosen plan may leave out a held region, and the preview warns of that. The hold leaves the
  Log, but stays in the save, and returns if a later merge brings the region back.
- A move goes if the chosen plan changes the time that its copy had entered.

Rehearsals:
- A rehearsal shares the real plan, as each form warns.
- The real launches always merge. If both copies are rehearsing, the rehearsals merge too, and take
  the later clock. Otherwise the file's rehearsal is ignored, and this one gets only the chosen plan.

## Where the brief was silent

- A future step belongs to the studio that will be on shift then, which may be closed now.
- Where shifts overlap, the studio that came in first keeps a step until it hands it over. If it
  makes no handover, the step still goes to a studio that can do it, and is marked as left behind by
  the last studio that left it.
- A region goes live, and an announcement goes out, only when someone presses its button, and not
  before its time. Other steps can be ticked off early, or while they're uncovered.
- Change time takes dates in the years 2000 to 2999, as the other forms do, and keeps the zone that it
  opened with. Among steps finished in one minute, a corrected one goes by when it was first ticked.
- A local-time step is done in every region. A hold leaves finished steps finished.
- A file is turned away if its launch day, steps, holds or events fall outside the years 1997 to 3065.
- An opening that a merge kept for a release stays until it's marked as not done again, even if the
  release is taken back first.
- The preview doesn't warn of a region that opened on the day of a hold that its opener knew of.
- The Log has each lift of a hold, unless two were in the same minute. A hold or a handover that two
  devices made alike, in the same minute, is there once.
- Two handovers count as one shift's if they are by the chosen plan's hours. A tie in the same minute,
  between ticks or handovers, is settled arbitrarily, but alike on both devices.
- The forms' rules that a merge checks are that no two studios or regions share a name, that nothing
  required is blank, that an announcement's regions are in the plan, and that it doesn't bring
  together two spellings of one skill.
- Choosing the file's launch day moves no simultaneous step, since each is chosen with its own time.
  A choice lapses if another tab edits that entry.
- Merge is offered even if nothing would change, since the file may tell of ticks that a later untick
  here should cancel too.
- What was marked as not done or put back before merging existed left no record, so it doesn't
  travel. An older save's lifts do. Its tick for a removed step counts again if a merge brings the
  step back, unless that's an announcement.
- Clock offsets are fixed, with no daylight saving, so enter those of launch week. Shifts are the
  same on all seven days.

## Stet's parts

The page uses the starter's look, data_table, undo, uploads, icons, dialog, toasts, tabs, menus,
tooltips, and combobox with its MultiSelect. It leaves out:

- diff_view, since it marks changed words in a document, and the preview offers a choice of two
  entries.
- sortable, since time decides the order of steps.
- zoomable, since it scales a picture both ways with its labels, and the timeline fits itself to the
  launch, up to a week at a time.
- panes, since the three desks are equals, and stack on a phone.
- shortcuts, since the page has no keys of its own.
- relative_time, since it follows the real clock and not a rehearsal's.
