import ./chip { Chip }
import ./flash { Flash }
import ./layouts { File, deleted, flash_with, live }

const geometry = Geometry { sector_size: 100, sector_count: 8 }

fn plan_for(files: [File]) -> Plan? {
  with Flash = flash_with(geometry, files) { make(catalog.scan(Chip(geometry))) }
}

fn methods_for(files: [File]) -> List<Method> {
  plan = plan_for(files) else panic("a file is deleted")
  plan.methods()
}

test "with nothing deleted, there's no plan" {
  expect plan_for([]) is none
  expect plan_for([live(150), live(20)]) is none
}

test "a plan says where each sector's new contents start" {
  plan = plan_for([live(150), deleted(30), live(100), deleted(120), live(200)])
    else panic("a file is deleted")
  expect plan.first_sector == 1 and plan.recovered() == 150
  expect plan.steps.map(step => (Int(step.source), Int(step.run)))
    == [(100, 50), (230, 50), (450, 150), (550, 50), (600, 0)]
  expect plan.methods() == [:through_spare, :through_spare, :direct, :direct, :erase_only]
}

test "only a sector that holds some of its own new contents needs the spare" {
  expect methods_for([deleted(99), live(101)]) == [:through_spare, :through_spare]
  expect methods_for([deleted(100), live(101)]) == [:direct, :direct, :erase_only]
  expect methods_for([live(100), deleted(100)]) == [:erase_only]
  expect methods_for([live(101), deleted(100)]) == [:through_spare, :erase_only]
}
