// The progress area, which lets a squeeze go on after the power fails. The log holds the whole
// plan, in little-endian numbers, and then a status for each step.
//
//      0  CRC-32 of the rest of the plan (4)
//      4  output checksum (4), old end (4), new end (4)
//     16  source (4) and run (4) for each step, with room for as many steps as there are sectors
//      …  status (1) for each step, of which one bit is cleared at a time
//
// The room after the last step is erased, which gives the number of steps, and so the first sector.
// The output checksum is that of the bytes that the steps have to leave in their sectors.
//
// A squeeze is under way if the flag is set. An interrupted erase can leave anything, such as
// a plan that has lost its statuses, so each of the two blocks covers for the other. The log is
// only erased while the flag says to ignore it, and the flag only once the log says that all is
// done.
part lemmas/progress

import crc
import ./catalog
import ./chip { Chip, after_erase, after_program, has_erased, reads_are_true }
import ./flash { Address, Flash, Geometry, SectorNumber }
import ./plan { Plan, Step }
import ./refusals { Refusal }

const checksum_size = 4
const output_checksum_at = 4
const old_end_at = 8
const new_end_at = 12
const step_size = flash.log_step_size - 1  // The other byte is the step's status.

const pending: u8 = flash.erased_byte
const staged: u8 = 0b1111_1110  // The spare holds the sector's new contents.
const done_bit: u8 = 0b0000_0010

// The first `done` steps are finished, and `is_staged` is about the next.
pub data Progress { plan: Plan, done: Size = 0, is_staged: Bool = false }

pub spec fn Progress.is_well_formed(self) -> Bool {
  @plan.is_well_formed()
    and @done <= @plan.steps.size
    and (not @is_staged or (@done < @plan.steps.size and @plan.method_of(@done) is :through_spare))
}

// How many steps from the next one up to `end` have yet to fill the spare.
pub spec fn Progress.stagings_before(self, end: Int) -> Int {
  opaque

  require @is_well_formed(), @done <= end <= @plan.steps.size

  claim if end == @done { result == 0 }

  range_list(@done, end).count(index => @plan.method_of(index) is :through_spare)
    - Int(@is_staged and end > @done)
}

fn status_at(geometry: Geometry, index: Size) -> Size {
  flash.log_header_size + step_size * geometry.sector_count + index
}

fn done_status(plan: Plan, index: Size) -> u8 {
  (if plan.method_of(index) is :through_spare { staged } else { pending }) & ~done_bit
}

spec fn plan_size(plan: Plan) -> Int { flash.log_header_size + step_size * plan.steps.size }

// The log starts with this plan, in the format above.
pub spec fn has_plan(log: [u8], plan: Plan) -> Bool {
  plan.is_well_formed()
    and plan_size(plan) <= log.size <= flash.max_capacity
    and log.le32(0) == crc.crc32(0, log[checksum_size..plan_size(plan)])
    and has_fields(log, plan, plan.steps.size)
}

// The log has the plan's fixed fields, and its first `count` steps.
spec fn has_fields(log: [u8], plan: Plan, count: Int) -> Bool {
  0 <= count <= plan.steps.size
    and flash.log_header_size + step_size * count <= log.size <= flash.max_capacity
    and log.load_le32(old_end_at) == plan.old_end
    and log.load_le32(new_end_at) == plan.new_end
    and every i in 0..count { has_step(log, i, plan.steps[i]) }
}

spec fn has_step(log: [u8], index: Int, step: Step) -> Bool {
  at = flash.log_header_size + step_size * index
  0 <= index
    and at + step_size <= log.size <= flash.max_capacity
    and log.load_le32(at) == step.source
    and log.load_le32(at + 4) == step.run
}

// What follows the plan's last step can't be taken for another.
spec fn has_no_more_steps(log: [u8], plan: Plan) -> Bool {
  at = plan_size(plan)
  plan.steps.size == plan.geometry.sector_count
    or (at + step_size <= log.size <= flash.max_capacity
      and Int(log.load_le32(at)) + Int(log.load_le32(at + 4)) > plan.old_end)
}

pub spec fn output_checksum_of(log: [u8]) -> u32? {
  if log.size <= flash.max_capacity { log.le32(output_checksum_at) } else { none }
}

// The log accepts sectors with this checksum. One that an earlier release wrote has the first
// sector in the checksum's place, and accepts any.
pub spec fn vouches_for(log: [u8], plan: Plan, checksum: u32) -> Bool {
  output_checksum_of(log) is some(stored) and (stored == checksum or stored == plan.first_sector)
}

// The log holds this plan, and says that the first `done` steps are finished and whether the next
// is staged.
pub spec fn records(log: [u8], plan: Plan, done: Int, is_staged: Bool) -> Bool {
  opaque

  claim if result {
    plan.is_well_formed() and log.size == plan.geometry.size_of(:log)
  }

  claim if result { 0 <= done <= plan.steps.size }
  claim if result and is_staged {
    done < plan.steps.size and plan.method_of(done) is :through_spare
  }

  has_plan(log, plan)
    and has_no_more_steps(log, plan)
    and log.size == plan.geometry.size_of(:log)
    and 0 <= done <= plan.steps.size
    and (not is_staged or (done < plan.steps.size and plan.method_of(done) is :through_spare))
    and every i in 0..plan.steps.size {
      log[status_at(plan.geometry, i)] == status_of(plan, i, done, is_staged)
    }
}

spec fn status_of(plan: Plan, index: Size, done: Int, is_staged: Bool) -> u8 {
  if index < done { return done_status(plan, index) }
  if index == done and is_staged { staged } else { pending }
}

fn encode_plan(plan: Plan, output_checksum: u32) -> List<u8> {
  claim if plan.is_well_formed() {
    result.size == plan_size(plan)
      and has_plan(result, plan)
      and output_checksum_of(result) == output_checksum
  }

  var bytes = List.filled(checksum_size, u8(0))
  bytes.put_le32(output_checksum)
  bytes.put_le32(u32(plan.old_end))
  bytes.put_le32(u32(plan.new_end))
  for index, step in plan.steps {
    invariant bytes.size == flash.log_header_size + step_size * index
    invariant if plan.is_well_formed() {
      has_fields(bytes, plan, index) and output_checksum_of(bytes) == output_checksum
    }

    bytes.put_le32(u32(step.source))
    bytes.put_le32(u32(step.run))
  }

  bytes.store_le32(0, crc.crc32(0, bytes[checksum_size..]))
  bytes
}

fn address_at(log: [u8], at: Int) -> Address? { Address.of(try log.le32(at)) }

// Returns none for erased room, even if one of its bits has flipped.
fn step_at(log: [u8], at: Int, old_end: Address) -> Step? {
  step = Step { source: try address_at(log, at), run: try address_at(log, at + 4) }
  if step.source + step.run <= old_end { step } else { none }
}

fn decode_plan(geometry: Geometry, log: [u8]) -> Plan? {
  require log.size == geometry.size_of(:log)

  claim if result is some(plan) {
    plan.geometry == geometry and has_plan(log, plan) and has_no_more_steps(log, plan)
  }

  claim every plan: Plan {
    if plan.geometry == geometry and has_plan(log, plan) and has_no_more_steps(log, plan) {
      result == plan
    }
  }

  old_end = try address_at(log, old_end_at)
  new_end = try address_at(log, new_end_at)
  var steps = List<Step>(), at = flash.log_header_size
  while steps.size < geometry.sector_count and step_at(log, at, old_end) is some(step) {
    invariant at == flash.log_header_size + step_size * steps.size
    invariant steps.size <= geometry.sector_count
    invariant every i, found in steps {
      has_step(log, i, found) and found.source + found.run <= old_end
    }

    steps.push(step)
    at += step_size
  }

  first_sector = try SectorNumber.of(old_end.ceil_div(geometry.sector_size) - steps.size)
  if not (first_sector * geometry.sector_size <= new_end < old_end <= geometry.capacity()) {
    return none
  }

  if log.le32(0) != crc.crc32(0, try log.slice(checksum_size, at)) { return none }
  Plan { geometry, first_sector, old_end, new_end, steps }
}

fn decode(geometry: Geometry, log: [u8]) -> Progress? {
  require log.size == geometry.size_of(:log)

  claim if result is some(found) {
    found.plan.geometry == geometry and records(log, found.plan, found.done, found.is_staged)
  }

  claim every logged: Progress {
    if logged.plan.geometry == geometry
        and records(log, logged.plan, logged.done, logged.is_staged) {
      result == logged
    }
  }

  plan = try decode_plan(geometry, log)
  statuses = try log.slice(status_at(geometry, 0), status_at(geometry, plan.steps.size))
  prove every logged: Progress {
    if logged.plan.geometry == geometry
        and records(log, logged.plan, logged.done, logged.is_staged) {
      logged.plan == plan and every i, status in statuses {
        status == status_of(plan, i, logged.done, logged.is_staged)
      }
    }
  } by {
    unfold records(log, logged.plan, logged.done, logged.is_staged)
  }

  var done = 0
  while done < statuses.size and statuses[done] == done_status(plan, done) { done += 1 }

  is_staged = statuses.get(done) == staged and plan.method_of(done) is :through_spare
  if not flash.is_erased(statuses[done + Int(is_staged)..]) { return none }
  Progress { plan, done, is_staged }
}

// Returns none if no squeeze is under way.
pub fn load(chip: Chip) -> Progress? {
  claim if succeeds and result is some(found) {
    found.is_well_formed() and found.plan.geometry == chip.geometry
  }

  claim if succeeds and reads_are_true() { (result is not none) == flash.is_flag_set(chip.flag) }
  claim if fails Refusal(_) and reads_are_true() { flash.is_flag_set(chip.flag) }

  // It gives back just what the log records, and never calls such a log damaged.
  claim every logged: Progress {
    if reads_are_true()
        and logged.plan.geometry == chip.geometry
        and records(chip.log, logged.plan, logged.done, logged.is_staged) {
      not fails Refusal(_) and (fails or result is none or result == logged)
    }
  }

  if not catalog.is_squeeze_unfinished(chip) { return none }
  log = chip.read(:log, 0, chip.geometry.size_of(:log))
  decode(chip.geometry, log) else fail Refusal.damaged_log
}

pub fn begin(edit chip: Chip, plan: Plan, output_checksum: u32) {
  proved require plan.geometry == chip.geometry and plan.is_well_formed()

  // Wherever the power fails, a restart finds either no squeeze or this plan with nothing done.
  claim if not flash.is_flag_set(old chip.flag) {
    if flash.is_flag_set(chip.flag) {
      records(chip.log, plan, 0, false) and output_checksum_of(chip.log) == output_checksum
    } else {
      fails
    }
  }

  claim chip.geometry == old chip.geometry and chip.files == old chip.files

  // The whole plan goes into an erased log, and only then is the flag set.
  claim before Flash.program(area, at, bytes) {
    Flash.erase(:log) returned _
      and if area is :flag {
        last Flash.program(written, from, logged) returned _
          and written is :log
          and from == 0
          and logged == encode_plan(plan, output_checksum)[..]
      } else {
        area is :log and at == 0 and bytes == encode_plan(plan, output_checksum)[..]
      }
  }

  claim before Flash.erase(block) { block is :log and Flash.program never called }
  claim if succeeds { has_erased(sectors: 0, spare: 0, progress: 1) }
  claim if succeeds {
    last Flash.program(area, _, bytes) returned _ and area is :flag and flash.is_flag_set(bytes)
  }

  chip.erase(:log)
  chip.program(:log, 0, encode_plan(plan, output_checksum))
  chip.program(:flag, 0, List.filled(plan.geometry.size_of(:flag), u8(0)))
}

pub fn mark_staged(edit chip: Chip, plan: Plan, index: Size) {
  proved require plan.has_step_on(chip.geometry, index)

  claim chip.only_differs_in(:log, old chip)
    and output_checksum_of(chip.log) == output_checksum_of(old chip.log)
  claim if records(old chip.log, plan, index, false) and plan.method_of(index) is :through_spare {
    records(chip.log, plan, index, true) or (fails and chip.log == old chip.log)
  }

  chip.program(:log, status_at(plan.geometry, index), [staged])
}

pub fn mark_done(edit chip: Chip, plan: Plan, index: Size) {
  proved require plan.has_step_on(chip.geometry, index)

  claim chip.only_differs_in(:log, old chip)
    and output_checksum_of(chip.log) == output_checksum_of(old chip.log)
  claim if records(old chip.log, plan, index, plan.method_of(index) is :through_spare) {
    records(chip.log, plan, index + 1, false) or (fails and chip.log == old chip.log)
  }

  chip.program(:log, status_at(plan.geometry, index), [done_status(plan, index)])
}

// Earlier releases had no output checksum, and stored the plan's first sector in its place. A
// squeeze that one of them began is finished without the check.
fn is_from_earlier_release(stored: u32, plan: Plan) -> Bool { stored == plan.first_sector }

// Whether sectors with this checksum are what the squeeze that's under way set out to leave.
pub fn accepts_output(chip: Chip, plan: Plan, checksum: u32) -> Bool {
  claim if succeeds and reads_are_true() { result == vouches_for(chip.log, plan, checksum) }

  stored = chip.read(:log, output_checksum_at, 4).load_le32(0)
  stored == checksum or is_from_earlier_release(stored, plan)
}

pub fn end(edit chip: Chip) {
  claim chip.only_differs_in(:flag, old chip)
  claim if succeeds {
    not flash.is_flag_set(chip.flag) and last Flash.erase(:flag) returned _
  }

  claim if succeeds { has_erased(sectors: 0, spare: 0, progress: 1) }

  chip.erase(:flag)
}
