// Giving a launch a new plan.
part of launch

pub fn Launch.erasure_by(self, revised: Plan) -> Erasure? {
  lost = @done.keys().filter(job => @plan.has_job(job) and not revised.has_job(job))
  if lost.any(job => job.region() is some(id) and not revised.regions.has(id)) { return :region }
  if not lost.is_empty() { return :step }
  is_retitled = @plan.world_steps.any((id, step) => {
    @done.has(:world(id))
      and not step.names.is_empty()
      and revised.world_steps.get(id)?.title != step.title
  })

  if is_retitled { :title } else { none }
}

// A new plan has to keep all finished work, each region that's named, and the names in a finished
// step.
spec fn leaves_history_true(run: Launch, revised: Plan) -> Bool {
  keeps_finished_work(run, revised) and every id, step in revised.world_steps {
    (every region in step.names { revised.regions.has(region) })
      and (not run.done.has(:world(id)) or step.names == run.plan.named_by(:world(id)))
  }
}

// Every edit to the plan comes through here.
pub fn Launch.revise(edit self, take revised: Plan) {
  claim if fails { identical(self, old self) } else { @plan == old revised and @done == old @done }
  claim identical(@holds, old @holds) and identical(@past_holds, old @past_holds)
  claim identical(@handovers, old @handovers)

  // An announcement stays moved, unless this edit removes it or gives it a new time.
  claim every id: StepId {
    is_retimed = @plan.world_steps.get(id)?.at != (old @plan).world_steps.get(id)?.at
    @postponed.get(id) == if is_retimed { none } else { (old @postponed).get(id) }
  }

  claim succeeds == leaves_history_true(old self, old revised)

  if @erasure_by(revised) is some(work) { fail Refusal.erases(work) }

  // Dropping the name quietly would let an announcement go out with the region still in its words.
  if revised.names_a_missing_region() { fail Refusal.still_named }
  if revised.world_steps.any(
    (id, step) => @done.has(:world(id)) and step.names != @plan.named_by(:world(id))
  ) {
    fail Refusal.rewrites_release
  }

  // A time that the producer has just entered overrides an earlier move.
  @postponed.retain((id, _) => revised.world_steps.get(id)?.at == @plan.world_steps.get(id)?.at)
  @moves.retain((id, _) => @postponed.has(id))
  @plan = revised
}
