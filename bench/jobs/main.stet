// Times three callers' jobs. Give a job's name, and how many times to run it.
//
// A checksum of the answers goes to standard output, so that two builds can be compared. The times
// go to the log.
import ./display
import ./game
import ./occupancy
import ./tally { Tally }

type Job = game | display | map

fn usage() -> u8 {
  Log.line("usage: jobs game|display|map ROUNDS")
  2
}

fn main() -> u8 {
  [name, count] = Env.args() else return usage()
  job = Job.from_name(name) else return usage()
  rounds = count.to_int() else return usage()

  var tally = Tally.new()
  for seed in 0..rounds {
    match job {
      :game => game.run(edit tally, seed)
      :display => display.run(edit tally, seed)
      :map => occupancy.run(edit tally, seed)
    }
  }

  tally.report()
  0
}
