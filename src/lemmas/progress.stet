// Why what's programmed into the log is recorded there.
part of progress

proof fn plan_is_kept(was: [u8], now: [u8], plan: Plan) {
  require has_plan(was, plan), plan_size(plan) <= now.size <= flash.max_capacity
  require every i in 0..plan_size(plan) { now[i] == was[i] }

  claim has_plan(now, plan)
}

// A plan that's programmed into an erased log is recorded there, with nothing done.
proof fn plan_is_recorded(was: [u8], size: Int, bytes: [u8], plan: Plan) {
  about has_plan(bytes, plan), after_erase(was, 0, size, [])

  require has_plan(bytes, plan), bytes.size == plan_size(plan)
  require was.size == size, size == plan.geometry.size_of(:log)

  spec now = after_program(after_erase(was, 0, size, []), 0, bytes, [])
  claim records(now, plan, 0, false) and output_checksum_of(now) == output_checksum_of(bytes)

  plan_is_kept(bytes, now, plan)
}

// A mark is one bit, so the log has either recorded it or not changed.
proof fn mark_is_recorded(
  was: [u8],
  at: Int,
  bytes: [u8],
  noise: [u8],
  plan: Plan,
  done: Int,
  is_staged: Bool,
) {
  about records(was, plan, done, is_staged), after_program(was, at, bytes, noise)

  require records(was, plan, done, is_staged)
  require done < plan.steps.size, at == status_at(plan.geometry, done), bytes.size == 1

  spec now = after_program(was, at, bytes, noise)
  spec is_whole = noise.is_empty()
  spec is_due = plan.method_of(done) is :through_spare and not is_staged
  claim if is_due and bytes[0] == staged {
    records(now, plan, done, true) or (not is_whole and now == was)
  }

  claim if not is_due and bytes[0] == done_status(plan, done) {
    records(now, plan, done + 1, false) or (not is_whole and now == was)
  }

  unfold records(was, plan, done, is_staged)
  unfold after_program(was, at, bytes, noise)
  plan_is_kept(was, now, plan)
  prove was[at] == if is_staged { staged } else { pending }
  if bytes[0] == (if is_due { staged } else { done_status(plan, done) }) {
    missed = noise.get(0) else 0
    prove now[at] == was[at] & (bytes[0] | missed)
    prove was[at] & (bytes[0] | missed) == bytes[0]
        or (missed != 0 and was[at] & (bytes[0] | missed) == was[at]) by {
      cases is_due, is_staged
    }

    prove now[at] == bytes[0] or (not is_whole and now[at] == was[at])
    if now[at] != bytes[0] {
      prove now == was
    } else if is_due {
      unfold records(now, plan, done, true)
    } else {
      unfold records(now, plan, done + 1, false)
      prove every i in 0..plan.steps.size {
        now[status_at(plan.geometry, i)] == status_of(plan, i, done + 1, false)
      } by {
        cases i < done, i == done
      }
    }
  }
}

pub proof fn stagings_add_up(so_far: Progress, index: Int) {
  require so_far.is_well_formed(), so_far.done <= index < so_far.plan.steps.size

  spec is_staged = index == so_far.done and so_far.is_staged
  claim so_far.stagings_before(index + 1)
    == so_far.stagings_before(index)
      + Int(so_far.plan.method_of(index) is :through_spare and not is_staged)
}
