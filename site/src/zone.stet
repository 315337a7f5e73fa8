// The time zone that the page shows times in. It's saved apart from the launch, which never sees
// it.
import locale
import storage
import ./rules/clock { Offset }
import ./rules/studio
import ./state

pub data Zone { key id: Text, name: Text, offset: Offset }

const utc = Zone { id: "utc", name: "Universal time", offset: 0 }

live choice = storage.slot("zone", utc.id)

pub live all = [utc] + device_zone(state.now) + @studio_zones + @region_zones

live studio_zones = studio.ids.map(id => {
  team = state.run.plan.studios[id]
  Zone { id: "studio-{id}", name: team.name, offset: team.offset }
})

live region_zones = state.run.plan.regions.map((id, region) => Zone {
  id: "region-{id}",
  name: region.name,
  offset: region.offset,
})

// The chosen zone may have been a region's, which has since been removed.
pub live shown = @all.first_where(zone => zone.id == @choice.value) else utc
pub live offset = @shown.offset

fn device_zone(now: clock.Instant) -> List<Zone> {
  moment = Moment.checked_from_ms(now * 60_000) else return []
  ahead = locale.utc_offset(moment) else return []
  minutes = Offset.of(ahead.ms() / 60_000) else return []
  [Zone { id: "device", name: "This device", offset: minutes }]
}

pub fn choose(id: Str) { @choice.set(id) }
