// The whole launch on one line of time: each region under its own sky, and then the shifts.
import icons { Icon }
import page
import ../overlay
import ../rules/clock { day_length }
import ../rules/scale { Marker }
import ../rules/studio { StudioId }
import ../rules/words
import ../state
import ../zone

live axis = scale.fit(state.jobs, state.now)

pub view Timeline() {
  live out_of_view = state.jobs.count(job => not @axis.includes(job.due))

  <div class="timeline">
    <Ruler/>
    for id in state.run.plan.regions_by_sunrise() { <RegionLane id={id}/> }
    if state.run.plan.regions.is_empty() {
      <button class="first-region" on.click={overlay.open(:region(page.uuid()))}>
        <Icon name={icons.sunrise}/>"Add your first region"
      </button>
    }
    <div class="lane world">
      <div class="label"><strong>"Everywhere at once"</strong></div>
      <div class="track"><NowLine/><Markers region={none}/></div>
    </div>
    for id in studio.ids { <ShiftLane id={id}/> }
    if @out_of_view > 0 {
      <p class="beyond">"Beyond this week: {@out_of_view.with_noun("step", "steps")}"</p>
    }
  </div>
}

view Ruler() {
  <div class="lane ruler">
    <div class="label"><small>"Times in {words.offset(zone.offset)}"</small></div>
    <div class="track">
      for tick in @axis.ticks(zone.offset) {
        wall = clock.wall_time(tick, zone.offset)
        <span class="tick" class.midnight={wall.time == 0} style.left="{@axis.percent(tick)}%">
          if wall.time == 0 { {words.date(wall.day)} } else { {words.clock_time(wall.time)} }
        </span>
      }
    </div>
  </div>
}

view RegionLane(id: Text) {
  live region = state.run.plan.regions[id]

  <div class="lane region">
    <div class="label">
      <div>
        <strong>{@region.name}</strong>
        <small class.live={state.run.is_live(id)} class.held={state.run.is_held(id)}>
          {words.region_status(state.run, id, state.now, zone.offset)}
        </small>
      </div>
      if not state.run.is_live(id) {
        <button
          class="small hold"
          aria-label="Hold {@region.name}"
          on.click={overlay.open(:hold(id))}
        >
          "Hold"
        </button>
      }
    </div>
    <div class="track">
      <div class="clip">
        for day in @axis.days(@region.offset) {
          midnight = clock.instant_at(day, 0, @region.offset)
          <div
            class="sky"
            style.left="{@axis.percent(midnight)}%"
            style.width="{@axis.width(day_length)}%"
          ></div>
        }
      </div>
      <NowLine/>
      <Markers region={id}/>
    </div>
  </div>
}

view ShiftLane(id: StudioId) {
  live team = state.run.plan.studios[id]

  <div class="lane shifts studio-{id}">
    <div class="label">{@team.name}</div>
    <div class="track">
      <div class="clip">
        for shift in @axis.shifts(@team) key shift.start {
          <div
            class="bar"
            style.left="{@axis.percent(shift.start)}%"
            style.width="{@axis.width(shift.end - shift.start)}%"
          ></div>
        }
      </div>
      <NowLine/>
    </div>
  </div>
}

view NowLine() {
  if @axis.includes(state.now) {
    <div class="now-line" style.left="{@axis.percent(state.now)}%"></div>
  }
}

view Markers(region: Text?) {
  live markers = @axis.markers(state.jobs.filter(job => job.id.region() == region))

  // The lane reaches down to its lowest pin.
  <div
    class="pins"
    style.--narrow="{@markers.map(marker => marker.rows.narrow).max() else 0}"
    style.--medium="{@markers.map(marker => marker.rows.medium).max() else 0}"
    style.--wide="{@markers.map(marker => marker.rows.wide).max() else 0}"
  >
    for marker in @markers key marker.job.id { <Pin marker={marker}/> }
  </div>
}

view Pin(marker: Marker) {
  live job = marker.job
  live plan = state.run.plan
  live caption = "{words.full_title(@plan, @job.id)} · {words.moment(@job.due, zone.offset)} · {words.standing(@plan, @job)}"

  <button
    class="pin plain studio-{if @job.standing is :owned(id) { id } else { -1 }}"
    class.finished={not @job.is_open()}
    class.unowned={@job.standing is :uncovered}
    class.flagged={not state.run.untrue_of(@job.id).is_empty()}
    style.left="{marker.percent}%"
    style.--narrow="{marker.rows.narrow}"
    style.--medium="{marker.rows.medium}"
    style.--wide="{marker.rows.wide}"
    aria-label={@caption}
    data-tip={@caption}
    on.click={overlay.open(:job(@job.id))}
  >
    if @job.id is :opening(_) {
      <Icon name={icons.sunrise}/>
    } else if not @plan.named_by(@job.id).is_empty() {
      <Icon name={icons.megaphone}/>
    }
  </button>
}
