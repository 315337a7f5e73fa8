# Launch Around the Clock

A checklist for launching a game at breakfast time around the world, with three studios that pass
the work from shift to shift. It runs in the browser, with no server. It's written in Stet, whose
pages are experimental.

    stet run --watch    # serves the page
    stet test           # runs the tests
    stet prove          # proves the claims
    stet release        # writes the site to site/dist

## Using it

A first visit opens an example, stopped 40 minutes before Seoul goes home.

- **Control room** shows each region under its own sky, what needs attention, and what each studio
  has now and next in its own time. In the last hour of a shift it leads that studio through its
  **handover**. **Hold** previews a region's new morning and the announcements that would become
  untrue, which you can then move or reword.
- **Checklist** has every step in order. **Plan** is where you enter the studios, regions and steps.
  **Log** lists finished steps, handovers, and the holds that weren't lifted.
- A **rehearsal** is a copy of the launch with a clock that you move yourself. End it to work by the
  real clock. Edits to the plan are kept, and all else that you rehearsed is forgotten.
- The launch is saved in this browser, and shared by its tabs. To get it to another studio, download
  it and send the file, or copy a handover for chat. Opening a file replaces the launch, and doesn't
  merge with it.

## The rules

The rules are in site/src/rules, which has no vars or views. The proofs are about calls that return,
and say nothing of one that panics.

**Every open step has exactly one owner on shift, or is shown as uncovered.**
- Proved (schedule.stet, studio.stet): the checklist has every step of the plan. An open step's
  owner has its skill, and is on shift by its own clock when the step falls due, or now if it's
  already due. A step is uncovered only if no studio is both. An open step belongs under just one of
  a studio's Now, a studio's Next, and Uncovered.
- Only tested: that no step is listed twice, that a step's moment is worked out rightly from what was
  entered, which studio gets a step when two could, and all that a handover does.

**An announcement is never released before all the regions that it names are live.**
- Proved (launch.stet): in every launch, each region that a released announcement names went live no
  later than the release. No tick, untick, hold or edit to the plan can break that.
- Checked each time that a saved launch or a file is read: one that breaks the rule is refused.
- "Names" means the regions that are ticked in the announcement's form. Its title isn't read.

**Changing the displayed time zone never changes a step's moment or order.**
- Proved (clock.stet, schedule.stet): a moment's day and time in any zone convert back to that same
  moment, two moments read in their true order in every zone, and the checklist, which is worked out
  with no zone, is in order of time.
- Only tested: putting those days and times into words, and that choosing a zone, or saving a form
  under another zone, leaves the launch as it was.

**A hold moves a region's steps to its next suitable morning, and flags what becomes untrue.**
- Proved (launch.stet): any region that isn't live can be held. It moves to the first later day that's
  one of its suitable weekdays and leaves all its unfinished steps in the future. Those steps move
  by that many whole days, and no other step moves. The regions that count against an announcement
  are exactly those that it names, that aren't live, and that are to open after it's due.
- Only tested: which weekday a date is, lifting a hold, and moving an announcement or putting it back.

All that the page draws is only tested, and so are rehearsals, saving, files and Undo.

## Where the brief was silent

- A future step belongs to the studio that will be on shift then, which may be closed now.
- Where shifts overlap, the studio that came in first keeps a step until it hands it over. If it
  makes no handover, the step still goes to a studio that can do it, and is marked as left behind.
- A region goes live, and an announcement goes out, only when someone presses its button, and not
  before its time. Other steps can be ticked off early, or while they're uncovered.
- A local-time step is done in every region. A hold leaves finished steps finished.
- Clock offsets are fixed, with no daylight saving, so enter those of launch week. Shifts are the
  same on all seven days.

## Stet's parts

The page uses the starter's look, data_table, undo, uploads, icons, dialog, toasts, tabs, menus,
tooltips, and combobox with its MultiSelect. It leaves out:

- sortable, since time decides the order of steps.
- zoomable, since it scales a picture both ways with its labels, and the timeline fits itself to the
  launch, up to a week at a time.
- panes, since the three desks are equals, and stack on a phone.
- shortcuts, since the page has no keys of its own.
- relative_time, since it follows the real clock and not a rehearsal's.
