// Reads the command line, and refuses one that would be wrong on any machine.
import cli
import ./link { Link, Rows }
import ./penalty { Period, Points }
import ./probing
import ./row_option
import ./running { Room }

// Probes uplinks, and announces which to use, keeping unstable ones out until they settle.
pub data Options {
  links: Names,            // the uplinks' names
  probe: cli.Setting,      // is given a link's name, and exits with 0 if the link answers
  half_life: Period,       // how long a penalty takes to halve
  suppress: Points,        // suppress a link whose penalty is above this
  reuse: Points,           // release it once its penalty is below this
  penalty: Points = 1000,  // what each drop adds
  interval: Period = 5s,   // how often to probe each link
  timeout: Period = 2s,    // how long a probe may take
  fall: List<Text>,        // failures in a row that make a link silent, 1 by default
  rise: List<Text>,        // replies in a row before it's used again, 1 by default
  standby: List<Name>,     // a link to keep out while an ordinary one can be used
} where reuse < suppress, "--reuse has to be below --suppress"

pub Options is cli.Cli {
  links as "LINK"
  probe as "--probe PROGRAM"
  half_life as "--half-life DURATION"
  suppress as "--suppress POINTS"
  reuse as "--reuse POINTS"
  penalty as "--penalty POINTS"
  interval as "--interval DURATION"
  timeout as "--timeout DURATION"
  fall as "--fall [LINK=]N"
  rise as "--rise [LINK=]N"
  standby as "--standby LINK"
}

pub type Name = Text where is_name(it), "has to be one word that doesn't begin with - or +"
pub type Names = List<Name> where it.size > 0

// A name is one field of an announcement, and mustn't look like an option to the probe.
fn is_name(text: Str) -> Bool {
  not text.is_empty()
    and text[0] is not '-' | '+'
    and text.char_list().all(c => not c.is_space() and not c.is_unsafe_to_print())
}

// With thousands, the probes overload the machine and announcements come minutes late.
const max_links = 250

// However many files there are, each probe also takes processes and memory.
const max_need = 64

// A command line that has been accepted. Its `links` are in the order of the options' names.
pub data Settings { options: Options, links: List<Link>, need: Room }

// Only the first fault is reported, so changing the order of these checks changes what a user sees.
pub fn read() -> Settings {
  options = cli.read<Options>("flapdamp")
  names = options.links
  if names.size > max_links {
    refuse("there can be at most {max_links} links, standbys included")
  }

  if Set.of(names).size < names.size { refuse("a link is listed twice") }
  if not options.standby.all(name => names.has(name)) {
    refuse("--standby names a link that isn't listed")
  }

  if names.all(name => options.standby.has(name)) {
    refuse("--standby has to leave at least one ordinary link")
  }

  links = read_links(options) catch e { refuse("{e.option} {e.problem.message}") }
  need = probing.need(options.interval, options.timeout)
  if need > max_need {
    refuse("--timeout has to be less than {max_need} times --interval")
  }

  Settings { options, links, need }
}

fn refuse(message: LogLine) -> never { fail cli.invalid("flapdamp", message) }

fn read_links(options: Options) -> List<Link> {
  falls = row_option.read("--fall", options.fall, options.links)
  rises = row_option.read("--rise", options.rise, options.links)
  List.filled_by(options.links.size, i => {
    Link.new(Rows { fall: falls[i], rise: rises[i] }, options.standby.has(options.links[i]))
  })
}
