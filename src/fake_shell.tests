// Stands in for /bin/sh and the simulator on the simulated machine. The car's weight says what it
// does, and it logs its command.
import io
import tasks
import ./in_use

pub fn main() -> u8 {
  simulate_race() catch _ { 1 }
}

fn simulate_race() -> u8 {
  here = working_folder()
  car = here.read_text("car")
  here.save("laps", here.read_text("laps") + "lap\n", durable: false)
  if car.contains("kg = 0\n") { return 7 }
  if car.contains("kg = 99\n") { here.save("car", "{car}wing = 2\n") }
  if car.contains("kg = 40\n") and tasks.sleep(1h) is not :woke { return 1 }
  here.make_folders("out", durable: false)
  here.save("out/result", car, durable: false)
  0
}

// A simulated child doesn't start in the folder that `in_folder` names, or print to a file. So this
// takes the locked folder whose log is still empty. test/simulators.sh checks the real thing.
fn working_folder() -> io.Folder {
  top = io.Folder.open_to_edit("tree")
  for log in top.walk(enter: below => below.split('/').all(name => name.has('='))) {
    name = log.name.strip_suffix("/variant.log") else continue
    if log.stat.size == 0 and in_use.is_locked(top.subfolder(name)) {
      command = Env.args().last() else panic("the shell is given a command")
      top.open_to_write(log.name, durable: false).add("{command}\n")
      return top.subfolder(name)
    }
  }

  fail top.error("", :missing)
}
