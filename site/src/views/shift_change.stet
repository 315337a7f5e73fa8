// The two sides of a handover, on the studios' desks: the call to make one, and what has come in.
import icons { Icon }
import ../overlay
import ../rules/briefing
import ../rules/handover
import ../rules/studio { Studio, StudioId }
import ../rules/words
import ../state

pub view HandoverCall(id: StudioId, team: Studio) {
  shift = team.latest_shift(state.now)

  if briefing.can_hand_over_late(state.run, state.jobs, id, state.now) {
    <button
      class="link late"
      aria-label="Hand over late from {team.name}"
      on.click={overlay.open(:handover(id, shift.start))}
    >
      "Hand over late"
    </button>
  }
  if not team.is_on_shift(state.now) { return }

  count = briefing.unfinished(state.run, id, shift.end, state.now).size

  if briefing.is_complete(state.run, id, shift.end, state.now) {
    <p class="handed"><Icon name={icons.check}/>"Handed over"</p>
  } else if briefing.is_called(state.run, id, state.now) {
    <div class="call" role="status">
      <p>
        <strong>"Shift ends {words.countdown(shift.end, state.now)}"</strong>
        <small>
          if count == 0 {
            "Brief the next shift"
          } else {
            "{count.with_noun("step", "steps")} to pass on"
          }
        </small>
      </p>
      <button
        class="small"
        aria-label="Start handover from {team.name}"
        on.click={overlay.open(:handover(id, shift.start))}
      >
        "Start handover"
      </button>
    </div>
  } else if count > 0 {
    <button
      class="link early"
      aria-label="Hand over early from {team.name}"
      on.click={overlay.open(:handover(id, shift.start))}
    >
      "Hand over early"
    </button>
  }
}

// For the screens that don't show the desks.
pub view HandoverReminders() {
  for id in studio.ids {
    if not briefing.is_called(state.run, id, state.now) { continue }
    team = state.run.plan.studios[id]
    shift = team.latest_shift(state.now)
    <button class="small reminder studio-{id}" on.click={overlay.open(:handover(id, shift.start))}>
      <Icon name={icons.bell_ring}/>"{team.name}'s handover is due"
    </button>
  }
}

pub view Inbox(id: StudioId, team: Studio) {
  for position in state.run.unread_by(id) {
    record = state.run.handovers[position]
    sender = state.run.plan.studios[record.from].name
    <div class="received studio-{record.from}">
      <p>
        <strong>
          "{sender} handed over at {words.short_moment(record.at, team.offset, state.now)}"
        </strong>
        <small>{tally(record, id)}</small>
        if not record.message.is_empty() { <q>{record.message}</q> }
      </p>
      <button class="small" aria-label="Got it, {sender}" on.click={state.mark_read(position, id)}>
        "Got it"
      </button>
    </div>
  }
}

fn tally(record: handover.Handover, reader: StudioId) -> Text {
  yours = record.passes.count((_, pass) => pass.to == reader).with_noun("step", "steps")
  unclaimed = record.passes.count((_, pass) => pass.to is none)
  if unclaimed == 0 { "{yours} for you" } else { "{yours} for you, and {unclaimed} left uncovered" }
}
