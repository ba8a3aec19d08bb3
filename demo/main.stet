// A lab's acceptance run for the server that it's started on. It prints the report, and exits with
// 0 only if every check passed.

import acceptance { AtOnce, Check, DevicePath, Hardware, Machine, Report, Step, Topology, Tries }
import cli
import settings
import sockets
import ../destructive
import ../standard
import ./local

// Runs acceptance checks on this server.
data Options is cli.Cli {
  name: Text,  // the server's name, for the report
  root: cli.File,  // the folder that has dev, sys and proc, which is / on a real server
  memory: standard.Mebibytes?,  // test this many MiB of memory
  bios: List<Text>,  // accept this BIOS version
  link: List<DevicePath>,  // check this link's speed, as in /sys/class/net/eth0/speed
  host: List<settings.Peer>,  // time an upload to this management host
  scan: List<DevicePath>,  // read all of this drive
  wipe: List<DevicePath>,  // destroy all of this drive's data, if it's on the wipe list
  wipe_list: List<DevicePath>,  // put this drive on the wipe list
  at_once: AtOnce = 1,  // run up to this many checks at once
  tries: Tries = 1,  // try each check up to this many times, after a device's or a host's error
}

const min_link_speed = 10_000  // in Mbit/s

// A check of the lab's own.
fn link_speed(speed_file: DevicePath) -> Check {
  Check.new("link speed", Step.read_text(speed_file, judge_speed), reads: [speed_file])
}

fn judge_speed(text: Str) -> Step {
  speed = text.to_int() else return Step.failed("{text} isn't a speed")
  if speed >= min_link_speed {
    Step.passed("{speed} Mbit/s")
  } else {
    Step.failed("only {speed} Mbit/s")
  }
}

fn chosen_checks(options: Options) -> List<Check> {
  var checks = List<Check>()
  if options.memory is some(mebibytes) { checks.push(standard.memory(mebibytes)) }
  if not options.bios.is_empty() {
    checks.push(standard.firmware("/sys/class/dmi/id/bios_version", options.bios))
  }

  for file in options.link { checks.push(link_speed(file)) }
  for peer in options.host {
    checks.push(
      standard.throughput(local.name_of(peer), mebibytes: 256, min_megabits_per_second: 100)
    )
  }

  for drive in options.scan { checks.push(standard.surface_scan(drive)) }
  for drive in options.wipe { checks.push(destructive.wipe(drive)) }
  checks.map(check => check.with_tries(options.tries))
}

// A signal cancels the run, which still returns its report. The end of a login may send a second
// signal, so those are ignored until the report is out. A large memory check is slow to give its
// memory back, which the 2 minutes allow for.
fn run_and_print(machine: Machine, checks: [Check], at_once: AtOnce) -> Report {
  sockets.ignore_signals([:term, :hup], () => {
    (report, _) = sockets.until_signal([:int, :term, :hup], 2m, () => {
      acceptance.run_at_once(machine, checks, at_once)
    })

    Console.print("{report}")
    _ = Stdout.flush()  // If output was lost, the program says so as it exits.
    report
  })
}

fn main() -> u8 {
  options = cli.read<Options>("demo") catch e { return cli.report(e) }
  machine = Machine { name: options.name, wipe_list: options.wipe_list }
  with Hardware, Topology = local.LocalHardware.new(options.root.path(), options.host) {
    if run_and_print(machine, chosen_checks(options), options.at_once).all_passed() { 0 } else { 1 }
  }
}
