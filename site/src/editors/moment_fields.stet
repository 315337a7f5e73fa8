// A date and a time, as two fields of a form.
import time { TimeOfDay }
import ../rules/clock { Instant, Offset }
import ../rules/words
import ./form

// A form keeps the zone that it opened with. If it followed another tab's choice of zone, the same
// date and time would come to mean a different moment.
pub type TypedMoment { pub readonly zone: Offset, date: time.Date?, time_of_day: TimeOfDay? }

pub fn TypedMoment.new(at: Instant, zone: Offset) -> TypedMoment {
  shown = clock.wall_time(at, zone)
  TypedMoment {
    zone,
    date: time.Date.from_day_number(shown.day),
    time_of_day: form.time_of_day(shown.time),
  }
}

// This fails with a `form.Problem` if a field is blank, or the date is out of range.
pub fn TypedMoment.required(self) -> Instant {
  clock.instant_at(form.required_day(@date), form.required_time(@time_of_day, "a time"), @zone)
}

pub view MomentFields(edit moment: TypedMoment, starts_focused: Bool = false) {
  <label>"Date" <input type="date" value={edit @moment.date}/></label>
  <label>
    "Time in {words.offset(@moment.zone)}"
    <input type="time" autofocus={starts_focused} value={edit @moment.time_of_day}/>
  </label>
}
