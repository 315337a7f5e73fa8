// A 24-hour clock face with noon at the top. Shifts and breakfasts are drawn in UTC, and the whole
// drawing turns to suit the zone that's shown, so nothing in it moves against anything else.
import ../rules/clock { day_length, hour }
import ../rules/studio { StudioId }
import ../state
import ../zone

pub view Dial() {
  live regions = state.run.plan.regions
  live live_count = @regions.count((id, _) => state.run.is_live(id))

  <svg
    class="dial"
    viewBox="-130 -130 260 260"
    role="img"
    aria-label="{@live_count} of {@regions.size} regions live"
  >
    <Face/>
    <g class="turning" style.rotate="{degrees(zone.offset)}deg">
      for id in studio.ids { <ShiftArc id={id}/> }
      for id, region in @regions key id {
        <circle
          class="breakfast"
          class.live={state.run.is_live(id)}
          class.held={state.run.is_held(id)}
          cy="101"
          r="6"
          style.rotate="{degrees(region.breakfast - region.offset)}deg"
        >
          <title>"Breakfast in {region.name}"</title>
        </circle>
      }
      <line
        class="hand"
        y1="52"
        y2="108"
        style.rotate="{degrees(clock.wall_time(state.now, 0).time)}deg"
      />
    </g>
    <text class="count" y="-6">"{@live_count} of {@regions.size}"</text>
    <text y="16">"regions live"</text>
  </svg>
}

fn degrees(minutes: Int) -> F64 { F64(minutes) * 360.0 / F64(day_length) }

view Face() {
  for hours in 0..24 {
    <line class="notch" y1="98" y2="104" style.rotate="{degrees(hours * hour)}deg"/>
  }
  <text y="120">"00"</text>
  <text x="-120">"06"</text>
  <text y="-120">"12"</text>
  <text x="120">"18"</text>
}

// A circle's outline begins on its right, a quarter of a turn before this face's midnight.
view ShiftArc(id: StudioId) {
  live team = state.run.plan.studios[id]
  live radius = 85 - 12 * id

  <circle class="groove" r={@radius}/>
  <circle
    class="arc studio-{id}"
    r={@radius}
    pathLength={day_length}
    stroke-dasharray="{@team.shift_length()} {day_length}"
    style.rotate="{degrees(@team.starts - @team.offset) + 90.0}deg"
  >
    <title>"{@team.name}'s shift"</title>
  </circle>
}
