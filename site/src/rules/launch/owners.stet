// Which studio has each job, and the handovers that change that.
part of launch

pub fn Launch.owner_at(self, job: JobId, moment: Instant) -> StudioId? {
  // A job that was never handed over is with the able studio that came in first.
  claim if result is some(owner) and not @handovers.any(record => record.passes.has(job)) {
    arrival = @plan.studios[owner].latest_shift(moment).start
    every other: StudioId {
      if is_fit(@plan, other, job, moment) {
        arrival <= @plan.studios[other].latest_shift(moment).start
      }
    }
  }

  keeper = if @last_handover(job) is some(last) {
    last.keeper(@plan.studios, job, moment)
  } else {
    none
  }

  studio.choose_owner(@plan.studios, @plan.skill_for(job), moment, keeper)
}

pub fn Launch.last_handover(self, job: JobId) -> read Handover? {
  @handovers.last_where(record => record.passes.has(job))
}

pub fn Launch.hand_over(edit self, take record: Handover) {
  spec made = old record
  claim @handovers == old @handovers + [made]
  claim identical(self, Launch { ..old self, handovers: @handovers })

  // A job is its receiver's for all of that studio's shift, and the sender's until then.
  claim every job, pass in made.passes {
    if @plan.has_job(job) and pass.to is some(to) and is_fit(@plan, to, job, made.shift_end) {
      shift = @plan.studios[to].latest_shift(made.shift_end)
      every moment: SavedInstant {
        (if shift.start <= moment < shift.end { @owner_at(job, moment) == to })
          and if moment < shift.start and is_fit(@plan, made.from, job, moment) {
            @owner_at(job, moment) == made.from
          }
      }
    }
  }

  // No other job changes hands.
  claim every job: JobId {
    if @plan.has_job(job) and not made.passes.has(job) {
      every moment: SavedInstant { @owner_at(job, moment) == (old self).owner_at(job, moment) }
    }
  }

  @handovers.push(record)
}

// The positions of the handovers that a studio has yet to read.
pub fn Launch.unread_by(self, reader: StudioId) -> List<Int> {
  var unread = List<Int>()
  for position, record in @handovers {
    if record.readers(@plan.studios).has(reader) and not record.read_by.has(reader) {
      unread.push(position)
    }
  }

  unread
}

pub fn Launch.mark_read(edit self, position: Int, reader: StudioId) {
  // Reading a handover changes nothing but who has read it.
  claim identical(self, Launch { ..old self, handovers: @handovers })
  claim @handovers.size == (old @handovers).size and every at, record in old @handovers {
    identical(record, Handover { ..@handovers[at], read_by: record.read_by })
  }

  if not @unread_by(reader).has(position) { fail Refusal.already_done }
  @handovers[position].read_by.push(reader)
}
