# Launch Around the Clock

A checklist for launching a game at breakfast time around the world, with three studios that pass
the work from shift to shift. It runs in the browser, with no server. It's written in Stet, whose
pages are experimental.

    stet run --watch    # serves the page
    stet test           # runs the tests
    stet prove          # proves the claims
    stet release        # writes the site to site/dist

## Using it

A first visit opens an example, stopped 40 minutes before Seoul goes home.

- **Control room** shows each region under its own sky, what needs attention, and what each studio
  has now and next in its own time. In the last hour of a shift it leads that studio through its
  **handover**. **Hold** previews a region's new morning and the announcements that would become
  untrue, which you can then move or reword.
- **Checklist** has every step in order. **Plan** is where you enter the studios, regions and steps.
  **Log** lists finished steps, handovers, holds and lifts.
- A finished step's details offer **Change time**, for work that was ticked off at another time than
  it was done.
- A **rehearsal** is a copy of the launch with a clock that you move yourself. End it to work by the
  real clock. Edits to the plan are kept, and all else that you rehearsed is forgotten.
- The launch is saved in this browser, and shared by its tabs. To get it to another studio, download
  it and send the file, or copy a handover for chat.
- Opening a file shows a preview of what a **merge** would change here, with Merge, Replace and
  Cancel. One Undo takes back a merge.
- **Undo doesn't travel.** If a file has carried a tick, a corrected time, a hold, a move or a
  handover to another studio, undoing it here leaves it there, and that studio's next file brings it
  back. Use Mark as not done, Change time, Lift hold or Put back, which do travel. A handover can't
  be taken back.
- A tab that has missed another's change catches up, and asks you to try again. A form isn't saved
  if another tab has changed the same entry since it opened.
- Escape, a click outside and a reload ask before they discard what's typed in a dialog. Cancel
  doesn't, and nor does a dialog that closes because another tab has ended its rehearsal.

## The rules

The rules are functions in site/src/rules, which has no vars or views. Below, a *tick* is the record
of a finished step, an *untick* is Mark as not done, and a *correction* is Change time.

Apart from one about saving, the proofs stop at those functions. They say nothing of a call that
panics. For every rule, these are only tested:
- What the page passes to the functions, and all that it draws, including the Log and its order.
- Turning a form into a new plan, and the forms' own checks, such as for a name that's taken.
- Saving, getting files in and out of the browser, and several tabs.
- Undo, Redo, New, and saving what Replace takes. Each swaps the whole launch for another, so it can
  drop finished work.

**Every open step has exactly one owner on shift, or is shown as uncovered.**
- Proved (schedule.stet, studio.stet, launch.stet): the checklist has every step of the plan, once.
  An open step's owner has the skill that was entered for it, and is on shift by its own clock when
  the step falls due, or now if it's already due. A step is uncovered only if no studio is both. One
  that was never handed over is with the able studio that came in first.
- Proved (schedule.stet): an open step is under its owner's Now if it's due, its owner's Next if it
  isn't, or Uncovered if it has no owner, and in no other list.
- Only tested: which of two studios that came in at the same minute gets a step.

**An announcement is never released before all the regions that it names are live.**
- Proved (launch.stet): each region that a released announcement names is recorded as live by the
  minute of the release. No tick, untick, correction, hold, merge or edit to the plan can break that.
  It says nothing of an announcement that has since been unticked.
- Not proved: their order in the Log, if they share a minute. A merge can get it wrong (REVIEWS.md).
- Proved (launch.stet): an announcement can be released once it's due and its regions are live, and
  no sooner. A region can open once it's due, and no sooner. That's never before breakfast on launch
  day, or on the day that it's held to. A tick or an untick changes no other tick, nor their order.
- Proved (launch.stet): an untick is refused only for a region that a released announcement names.
  A launch refuses a new plan only if it lacks a finished step or a named region, retitles a
  released announcement, or changes the regions that a finished step names.
- Checked each time that a saved launch or a file is read: one that breaks the rule is refused.
- Only tested: which reason a refusal gives.
- "Names" means the regions that are ticked in the announcement's form. Its title isn't read.

**Finished work stays on record.**
- Proved (launch.stet): no edit takes a finished step out of the plan, or changes a released
  announcement's title or regions. Only an untick takes back a tick. Only a correction changes one,
  and it keeps the studio and the due time. Merges have their own rule, below.
- Proved (session.stet): an edit in a rehearsal keeps both real and rehearsed finished work.
- Only tested: that the Log then shows the same finished work, and how Plan lists it.
- An older save may have ticks for steps that were removed. They aren't shown, and block no edit.

**Correcting a time never changes which steps are finished, when any is due, or who owns one.**
- Proved (launch.stet): a correction gives one tick the time that was asked for, and keeps its studio.
  The same steps are finished, every step is due when it was, and each has the same owner at every
  moment. A refused correction changes nothing, and nor does saving the recorded time.
- Proved (launch.stet): a new time is refused exactly if the step has left the plan, its tick has
  changed since the form opened, the time is after the clock's, an opening or a release would be
  before it was due, or a release would be before the opening of a region that it names.
- Proved (launch.stet): a correction cancels exactly the ticks of that step that its device has, and
  leaves one new tick. So in a merge, an earlier tick that it never knew of still wins.
- Only tested: that the form turns its date and time into the right moment in the displayed zone,
  which reason a refusal gives, and that the details and "Live since" follow.

**Changing the displayed time zone never changes a step's moment or order.**
- Proved (clock.stet, schedule.stet): a moment's day and time in any zone convert back to that same
  moment, two moments read in their true order in every zone, and the checklist, which is worked out
  with no zone, is in order of time.
- Proved (launch.stet): an open local step falls due when its region's clock shows the day and time
  that were entered, and a simultaneous one at the moment that was entered, or that it was moved to.
  A finished step keeps the moment that it was due, and a region keeps the day that was recorded for
  it as it went live.
- Only tested: the order of steps at the same moment, putting days and times into words, and that
  choosing a zone, or saving a form under another zone, leaves the launch as it was.

**A hold moves a region's steps to its next suitable morning, and flags what becomes untrue.**
- Proved (launch.stet): any region that isn't live can be held. It moves to the first later day that's
  one of its suitable weekdays and leaves all its unfinished steps in the future. Those steps move
  by that many whole days, and no other step moves.
- Proved (launch.stet): an announcement counts as untrue exactly if it names a region that isn't live,
  and is to open after the announcement is due.
- Proved (launch.stet): lifting a hold moves that region alone, to its first suitable morning from
  launch day on that's less than four hours late at the lift. Until it's held again or opens, the
  same rule gives its day under any later plan. A merge can bring in another hold, even to a day
  that has passed, and that hold then decides.
- Proved (launch.stet): Move takes an untrue announcement to the first moment, from now on, at which
  it would be true. Moving one, or putting it back, changes nothing else.
- Proved (launch.stet): an edit to the plan keeps every tick, hold, lift and handover in the save. It
  keeps a move too, unless it removes that announcement or changes its time.
- Proved (launch.stet): a waiting opening counts as late exactly from four hours after it's due.
- Proved (launch.stet): a region's list of reasons has each that was given for a hold that stands on
  it, once, and no other. Neither a lift nor a new hold ends a hold whose reason is missing from that
  list. That it's oldest first, and that Needs attention and the Hold form show it, is only tested.
- Only tested: that Go live asks first if it's late, when Put back is offered, and that the Log has
  every hold. It leaves out those of a region that has been removed.

**A handover passes on all of a shift's unfinished work.**
- Proved (briefing.stet): a handover lists exactly the open steps that the studio owns and that fall
  due before its shift ends. A late one leaves out any that have since been handed over for that
  shift or a later one. In its last hour a studio is called until each of those steps is in a handover
  of that hour, and one that has them all ends the call.
- Proved (briefing.stet, launch.stet): each step keeps the note that was typed, and goes to the studio
  that was chosen if that one has the skill and is on shift as the sender's ends. Otherwise it goes
  to another such studio, or to nobody if there's none. No other step changes hands.
- Proved (launch.stet): the sender keeps the step until the receiver is in, if it's able to, and the
  receiver owns it for the rest of its shift. A later handover, hold, edit or merge can change that.
- Proved (schedule.stet): an open step is marked as left behind exactly if it was due, and with some
  studio, as that studio's last shift ended, and is no longer with it. There's no mark if its latest
  handover was for that shift or a later one. Who had it is worked out from the launch as it is now.
- Proved (schedule.stet): a studio counts as having handed over its last shift if it did so in that
  shift's last hour or later, and never for an earlier handover, or another studio's or another day's.
  That the mark's words follow from this is only tested, and so is a shift whose hours were edited.
- Proved (schedule.stet): a step is said to be on its way to a studio only if it's due before the
  sender's shift ends, and that studio will own it then.
- Proved (launch.stet): a tick that's made for a studio's handover records that studio. Any other
  records the step's owner if that's on shift, and otherwise nobody. That the handover's buttons, and
  no others, make such a tick is only tested.
- Only tested: who has a step that was passed to nobody, or once its receiver's shift is over, which
  of several studios the mark names, that a studio with nothing to pass on is called, who is asked to
  read a handover, its list of things to watch, and when a late one is offered.

**A merge never loses finished work, a hold or a handover, unless somebody took it back.**
- Proved (launch.stet, merge.stet, promises.stet): a step that either copy finished is finished at
  that time or earlier, unless that very tick was unticked or corrected. No tick is made up. A
  canceled tick returns only if it opens a region that a released announcement names, or if an
  earlier merge kept it. So a kept opening can return even after its release is taken back.
- Proved (the same): two launches fail to merge exactly if the chosen plan lacks a step that stays
  finished, changes that step's regions or a release's title, or names a region that it lacks. The
  page also refuses a plan that breaks the forms' rules, which is only tested.
- Proved (the same): a region keeps a hold unless one of the copies lifted or replaced it, and the
  hold to the latest day counts. An announcement keeps a move unless it was put back, or the chosen
  plan changes the time that its copy had entered, and the move to the latest time counts.
- Proved (the same): every hold that has ended, every lift and every handover stays in the save, and
  a handover stays read by whoever had read it.
- Proved (launch.stet): an untick or Put back cancels exactly the ticks or moves that its device has.
  A lift ends each hold that its device has on that region. A merge keeps the record of all three.
- Only tested: **that two devices end with the same launch, and that merging again changes nothing.**
- Only tested: **that no older file brings back a canceled tick, apart from those openings.** The
  proofs cover one merge, and not all that it leaves for the next. They don't say that it marks a
  tick as kept only when a release needs it, or that it remembers a tick, hold or move that lost to
  another.
- Only tested: that work which is done again after being taken back stands, which of two lifts or
  handovers counts, telling an older save's holds apart, and that the Log shows nothing twice.
- Only tested: listing the plans' differences, building the chosen plan, and all that the preview says.

**Rehearsed work never reaches the real launch.**
- Proved (session.stet): starting a rehearsal, or editing the plan in one, leaves the real ticks, holds
  and handovers alone. A rehearsal starts no earlier than any of them, and a file opens only if its
  rehearsal has the real plan.
- Proved (session.stet): a merge makes the real launch from the two real launches and the chosen plan
  alone. There's a rehearsal afterwards exactly if this copy had one. If both had one, they're merged,
  at the later clock.
- Proved (session.stet): in real time, Replace takes the file's real launch and starts no rehearsal.
  In a rehearsal it takes the whole file.
- Only tested: **that ticks, holds and all else done in a rehearsal stay there,** and that a rehearsal
  gets only the plan from a file that has no rehearsal.

**No step in the timeline's span is hidden by another.**
- Proved (scale.stet): each step that a lane is given, and that's in the span, gets one pin. Two pins
  in one row are at least 26 pixels apart, on a track of the width that the rows were worked out for.
- Only tested: that each lane is given its steps, and that the page draws the rows for its width, with
  no pin over another, in windows from 240 to 1920 pixels wide.

**Nothing turns a launch whose file opens into one whose file doesn't.**
- Checked on every save, including Undo and Merge. It's proved (state.stet, session.stet) that the
  function which writes the launch is never called against that check, and that a file which can be
  read opens exactly if it passes the same check.
- Proved (plan.stet): a new launch day fails its check exactly if moving the simultaneous steps by as
  many days would give one of them, finished or not, a date that no file may have.
- Only tested: that a launch's file reads back as that launch, that the form makes that check and then
  moves the steps so, which step a refusal names, and mending an older save.

The rules are also compared with a plain model (model.tests), on generated studios, regions, steps and
edits, after each of 40 moves (random_launch.tests). Merges are compared with another
(merge_model.tests), as three devices work and open each other's new and old files
(random_merge.tests).

## The owner's rules

These must always hold:
- No edit to the plan takes a finished step out of the Log, or changes a released announcement's
  title or regions.
- A lift never leaves a region due on an unsuitable day, or already four hours or more late.
- No lift ends a hold whose reason Needs attention wasn't showing.
- A late handover never takes back a step that has since been handed over for the same shift or a
  later one. It leaves out no other.
- A merge never loses finished work, a hold or a handover from either copy, unless somebody took it
  back.
- Two devices that swap files and choose the same plan end with the same real launch. Merging a file
  again, with the same choices, changes nothing.
- Rehearsed work never reaches the real launch.
- Correcting a time never changes which steps are finished, when any step is due, or who owns an
  open one.
- A corrected time is the same moment in every displayed time zone.
- No step in the timeline's span is hidden by another.
- Nothing that's done on the page turns a launch whose file opens into one whose file doesn't.

Finished work:
- A step that's finished anywhere can't be removed, nor can a region with a finished step, and a
  released announcement can't be retitled. The refusal says to mark it as not done first. A
  rehearsal's ticks count too, and the refusal says if they're the only ones. Other steps can be
  retitled, and a region that a released announcement names can be renamed.
- Plan lists a finished simultaneous step as finished, at the moment that Checklist gives. Its form
  has the time that it would get if it were marked as not done.
- A step that names no region is ordinary, and can be ticked off early.

Files:
- An edit that could leave the launch's file unable to open is refused, naming the step, and changes
  nothing. So launch day can't take a simultaneous step outside a file's years, even a finished one.
- A launch that's already saved like that can be mended in Plan, by giving each such step a new date
  or removing it. One that was ticked off while it had that date has to be marked as not done first,
  and a rehearsal that was started in that year has to be restarted or ended afterwards.
- Any other change is refused too if the file would stop opening. That includes Undo of a mend.

Correcting a time:
- Change time asks when a step was really finished, in the displayed zone, starting from the recorded
  time. The step's details, the Log and "Live since" then go by the new time, with the same studio.
- The time can't be after the clock's, and an opening or a release can't be set to before it was due.
- Since no announcement is released before its regions are live, a release can't be set to before one
  of them opened, nor an opening to after a release that names it. The same minute will do.
- A refusal gives the reason, and changes nothing. A correction is also refused if another tab has
  changed that tick since the form opened. Saving the recorded time changes nothing.
- One Undo takes a correction back. In a rehearsal it changes only the rehearsal.
- In a merge it counts as marking the step as not done and ticking it off again at the new time. So no
  older file brings the old time back, the earlier of two corrections counts, and a correction
  outlasts an untick that never knew of it.
- The exception is an opening that's changed to after a release that its device didn't know of. The
  merge keeps the earlier opening for that release, and the preview says so.

Mornings:
- A lift gives a region its first suitable morning, from launch day on, whose breakfast was still
  ahead at the lift, or less than four hours past. That may be later than the hold's own day, and
  the same rule applies if launch day or the region is edited afterwards, or the lift is in an older
  save.
- A region that's simply late keeps its day, and can still open. From four hours after its breakfast,
  Go live asks first, giving the day and time there. One question covers unfinished preparation too.
  If the four hours run out while a question about preparation is open, it's asked again.
- A new launch day undoes moves. Holds keep their dates, and show until they're lifted or the region
  opens.
- After a merge, a region may have several holds. Needs attention gives all their reasons, oldest
  first, and each different one once. Lift hold ends them all. A new hold replaces them all, so its
  form starts from those reasons, and gains any that another tab brings in while it's open.
- Put back may offer a time that has passed, so that the announcement can go out at once.

Handovers:
- A step that's left behind is marked "Not in Seoul's handover" if Seoul made a handover for that
  shift, in its last hour or later. Otherwise it's marked "Left by Seoul with no handover".
- While a studio is off shift and a step bears either mark with its name, its desk offers **Hand over
  late**. That's a handover for the shift that ended last, like any that's finished after its shift.
- A step that's ticked off, opened or released inside a studio's handover is recorded as that
  studio's, even after its shift has ended. Anywhere else it's its owner's if that studio is on shift,
  and otherwise nobody's.

Merging progress:
- A merge keeps both copies' ticks, holds, lifts, moves and handovers, and the Log shows nothing
  twice. A step that's finished in both keeps the earlier tick.
- Marking as not done, lifting and putting back each cancel only the ticks, holds or moves that their
  device knew of, and no older file brings those back. One made afterwards stands, even in the same
  minute.
- An opening that a released announcement needs stays, even if the other copy took it back. A region
  that one copy opened while the other held it is live. The preview points out both.
- Of two standing holds or moves, the one to the later time counts. Of two lifts, the later counts.
- Where each copy handed over a step, the handover for the later shift decides, or else the one made
  later. What a studio has read in either copy stays read.

Merging the plan:
- The preview shows both versions of the game, a studio, a region or a step that differs, or that
  only one copy has. Nothing is chosen for you, and Merge waits until each is.
- It's refused, with the reason, if the chosen plan would drop a step that the merge leaves finished,
  change a release's title or regions, or break a rule that the forms keep.
- If the copies released one announcement under different titles or regions, the merge is refused
  until one of them marks its release as not done.
- The chosen plan may leave out a held region, and the preview warns of that. The hold leaves the
  Log, but stays in the save, and returns if a later merge brings the region back.
- A move goes if the chosen plan changes the time that its copy had entered.

Rehearsals:
- A rehearsal shares the real plan, as each form warns.
- The real launches always merge. If both copies are rehearsing, the rehearsals merge too, and take
  the later clock. Otherwise the file's rehearsal is ignored, and this one gets only the chosen plan.
- In real time, Replace takes only the file's real launch, and stays in real time. In a rehearsal it
  takes the whole file. If that has no rehearsal, Replace ends this one, as the dialog says.

## Where the brief was silent

- A future step belongs to the studio that will be on shift then, which may be closed now.
- Where shifts overlap, the studio that came in first keeps a step until it hands it over. If it
  makes no handover, the step still goes to a studio that can do it, and is marked as left behind by
  the last studio that left it.
- A region goes live, and an announcement goes out, only when someone presses its button, and not
  before its time. Other steps can be ticked off early, or while they're uncovered.
- Change time takes dates in the years 2000 to 2999, as the other forms do, and keeps the zone that it
  opened with. Among steps finished in one minute, a corrected one goes by when it was first ticked.
- Steps that lie close together on the timeline each keep their own pin. They go in rows, and the lane
  grows to fit them.
- A local-time step is done in every region. A hold leaves finished steps finished.
- A file is turned away if its launch day, steps, holds or events fall outside the years 1997 to 3065.
- An opening that a merge kept for a release stays until it's marked as not done again, even if the
  release is taken back first.
- The preview doesn't warn of a region that opened on the day of a hold that its opener knew of.
- The Log has each lift of a hold, unless two were in the same minute. A hold or a handover that two
  devices made alike, in the same minute, is there once.
- Two handovers count as one shift's if they are by the chosen plan's hours. A tie in the same minute,
  between ticks or handovers, is settled arbitrarily, but alike on both devices.
- The forms' rules that a merge checks are that no two studios or regions share a name, that nothing
  required is blank, that an announcement's regions are in the plan, and that it doesn't bring
  together two spellings of one skill.
- Choosing the file's launch day moves no simultaneous step, since each is chosen with its own time.
  A choice lapses if another tab edits that entry.
- Merge is offered even if nothing would change, since the file may tell of ticks that a later untick
  here should cancel too.
- What was marked as not done or put back before merging existed left no record, so it doesn't
  travel. An older save's lifts do. Its tick for a removed step counts again if a merge brings the
  step back, unless that's an announcement.
- Clock offsets are fixed, with no daylight saving, so enter those of launch week. Shifts are the
  same on all seven days.

## Stet's parts

The page uses the starter's look, data_table, undo, uploads, icons, dialog, toasts, tabs, menus,
tooltips, and combobox with its MultiSelect. It leaves out:

- diff_view, since it marks changed words in a document, and the preview offers a choice of two
  entries.
- sortable, since time decides the order of steps.
- zoomable, since it scales a picture both ways with its labels, and the timeline fits itself to the
  launch, up to a week at a time.
- panes, since the three desks are equals, and stack on a phone.
- shortcuts, since the page has no keys of its own.
- relative_time, since it follows the real clock and not a rehearsal's.
