// The command: it reads the files, has the network adjusted, and prints the report.
import cli
import io
import system
import ./adjustment
import ./block_file { Listing }
import ./division { Division, Proposal }
import ./fit { Fit }
import ./grid { Point }
import ./input { InvalidInput, NonNegative, Positive }
import ./junctions { Junctions }
import ./line_list
import ./network { Network }
import ./reach
import ./rejection { CutsOff, Policy, Rejections }
import ./report { Report, name_list }

// What's promised of the adjustment

// The network that's checked is the one that was read, with the benchmarks that were read.
claim before reach.check(checked) {
  last input.read_benchmarks returned benchmarks
    and last input.read_network(_, given) returned network
    and identical(given, benchmarks)
    and identical(network, checked)
}

// Nothing is adjusted until benchmarks are known to reach all of it.
claim before adjustment.adjust(adjusted, _) { reach.is_reached(adjusted) }

// The division that's adjusted is the one that was made of that network.
claim before adjustment.adjust(adjusted, used) {
  last division.divide(divided, _) returned made
    and identical(divided, adjusted)
    and identical(made, used)
}

// The junction system only changes by whole blocks.
claim never uses junctions.add_block except [adjustment.contribute]
claim never uses Junctions.add except [junctions.add_block]
claim never uses Junctions.mark_finished except [junctions.add_block]

// What's promised of the report

// The report is of the network and the division that were adjusted, and of what that gave.
claim before Report.text(shown) { last Fit.new returned made and identical(shown.fit, made) }

// The blocks and the roles that are reported are those of the whole network, divided by the
// proposal that the options asked for.
claim before Report.text(shown) {
  last input.read_network returned network
    and last propose(_, given, _) returned proposal
    and identical(given, network)
    and rejection.has_same_homes(shown.fit.division, division.divide(network, proposal))
}

// Each block that the surveyor gave an observed mark is reported exactly once.
claim before Report.text(shown) {
  last cli.read<Options> returned options
    and if options.blocks is not none {
      last input.read_network returned network
        and last input.read_blocks returned listings
        and block_file.are_given_blocks(shown.fit.division.block_names, network, listings)
    }
}

// The report has each observation that was read exactly once, as kept or as rejected.
claim before Report.text(shown) {
  last input.read_network returned network and match shown.rejections {
    some(rejections) => rejection.accounts_for(network, shown.fit.network, rejections.in_order)
    none => identical(shown.fit.network, network)
  }
}

// What it says is rejected and doubtful is what was found, untouched.
claim before Report.text(shown) {
  if shown.rejections is some(rejections) {
    last rejection.fit_kept returned (kept, found)
      and identical(kept, shown.fit)
      and identical(found, rejections)
  }
}

// The lines that are reported as listed are just those that the surveyor listed, in that order.
claim before Report.text(shown) {
  last cli.read<Options> returned options and match shown.rejections {
    some(rejections) => any lines: List<Size> {
      line_list.are_read_as(options.reject_lines, lines)
        and rejection.starts_with_listed(rejections.in_order, lines)
    }
    none => options.reject_lines.is_empty()
  }
}

// Without --reject, nothing else is rejected, and nothing is said to be left.
claim before Report.text(shown) {
  last cli.read<Options> returned options
    and if options.reject is none and shown.rejections is some(rejections) {
      not options.reject_lines.is_empty()
        and not rejections.has_more
        and every each in rejections.in_order { each.reason is :listed }
    }
}

// Apart from the help, that report is all that goes to standard output.
claim before io.write_stdout(printed) { last Report.text returned text and printed == text }
claim never uses Stdout except [io.write_stdout, cli.read, cli.report]

// Adjusts a leveling network by Helmert blocking.
data Options {
  observations: cli.File,    // CSV of from, to, difference (m), and length (km) or weight
  benchmarks: cli.File,      // CSV of mark and height (m)
  blocks: cli.File?,         // CSV of mark and block, to divide the marks by
  grid: cli.File?,           // CSV of mark, x and y, to divide the marks along a grid
  cells: grid.Cells?,        // rows and columns of the grid (default: to suit the network)
  sigma: Positive?,          // standard error of 1 km or of weight 1, in mm (default: estimate it)
  reject: NonNegative?,      // reject outliers standardized beyond this, one at a time
  max_rejected: Count?,      // stop after this many rejections (default: 100)
  reject_lines: List<Text>,  // reject the observations on these lines first, such as 14,9
}
  where blocks is none or grid is none, "give --blocks or --grid, and not both",
    cells is none or grid is not none, "--cells needs --grid",
    max_rejected is none or reject is not none, "--max-rejected needs --reject",
    line_list.are_whole_numbers(reject_lines),
    "--reject-lines takes whole numbers from 1 up, with single commas between",
    not line_list.has_repeat(reject_lines), "--reject-lines has a number twice"

type Count = Int where it >= 1, "has to be at least 1"

const default_max_rejected = 100

Options is cli.Cli {
  observations as "OBSERVATIONS",
  benchmarks as "BENCHMARKS",
  blocks as "--blocks FILE",
  grid as "--grid FILE",
  cells as "--cells N",
  sigma as "--sigma MM",
  reject as "--reject LIMIT",
  max_rejected as "--max-rejected N",
  reject_lines as "--reject-lines LINES"
}

fn Options.sigma_in_meters(self) -> F64? { @sigma.map(millimeters => millimeters / 1000.0) }

table Cause   | exit_code: u8 {
  refused     | 1
  unreadable  | 2
  output_lost | 3
}

data Failure { cause: Cause, messages: List<Text> }

fn refused(take messages: List<Text>) -> Failure { Failure { cause: :refused, messages } }

fn unreached_message(names: [Text]) -> Text {
  "no benchmark reaches these marks: {name_list(names)}"
}

fn no_observation_message(file: cli.File, number: Str) -> Text {
  "{file.text()}: line {number} has no observation to reject"
}

fn cuts_off_message(cut: CutsOff) -> Text {
  "line {cut.line} can't be rejected, since it's the only route left to a benchmark "
    + "from these marks: {name_list(cut.marks)}"
}

fn read_file<T: Owned>(file: cli.File, parse: fn(Str) -> T fails InvalidInput) -> T {
  text = io.read_text(file.path()) catch e {
    fail Failure { cause: :unreadable, messages: [e.unquoted()] }
  }

  parse(text) catch e { fail refused(["{file.text()}:{e.line}: {e.message}"]) }
}

// What's in the file of --blocks or of --grid.
type DivisionFile = blocks(List<Listing>) | grid(Map<Text, Point>)

fn read_division_file(options: Options, network: Network) -> DivisionFile? {
  if options.blocks is some(file) {
    listings = read_file(file, input.read_blocks)
    names = Set.of(listings.map(each => each.mark))
    check_has_every_mark(file, network, name => names.has(name))
    return :blocks(listings)
  }

  file = try options.grid
  points = read_file(file, input.read_points)
  check_has_every_mark(file, network, name => points.has(name))
  :grid(points)
}

// A mark that's missing from the file is most likely a misspelling in the observations.
fn check_has_every_mark(file: cli.File, network: Network, has_mark: fn(Str) -> Bool) {
  missing = network.marks.filter(mark => not mark.is_benchmark() and not has_mark(mark.name))
  if not missing.is_empty() {
    names = name_list(missing.map(mark => mark.name))
    fail refused(["{file.text()}: these marks aren't listed: {names}"])
  }
}

fn propose(file: DivisionFile?, network: Network, cells: grid.Cells?) -> Proposal {
  match file {
    some(:blocks(listings)) => block_file.proposal(network, listings)
    some(:grid(points)) => grid.proposal(network, points, cells)
    none => division.one_block(network)
  }
}

// Returns the marks that the other files name and no observation does, once each.
fn unobserved_marks(
  network: Network,
  benchmarks: Map<Text, F64>,
  file: DivisionFile?,
) -> List<Text> {
  in_file: List<Text> = match file {
    some(:blocks(listings)) => listings.map(each => each.mark)
    some(:grid(points)) => points.keys()
    none => []
  }

  observed = Set.of(network.marks.map(mark => mark.name))
  Set.of((benchmarks.keys() + in_file).filter(name => not observed.has(name))).keys()
}

// Returns none unless the options ask for rejecting.
fn rejection_policy(options: Options, network: Network) -> Policy? {
  if options.reject is none and options.reject_lines.is_empty() { return none }
  listed = line_list.lines(options.reject_lines, network) catch e {
    fail refused(e.numbers.map(number => no_observation_message(options.observations, number)))
  }

  Policy {
    listed,
    limit: options.reject,
    max_count: options.max_rejected else default_max_rejected,
  }
}

fn fit_network(
  take whole: Network,
  take divided: Division,
  sigma: F64?,
  policy: Policy?,
) -> (Fit, Rejections?) {
  proved require reach.is_reached(whole), divided.divides(whole)

  asked = policy else return (Fit(whole, divided, sigma), none)
  (kept, rejections) = rejection.fit_kept(whole, divided, sigma, asked) catch e {
    fail refused([cuts_off_message(e)])
  }

  (kept, rejections)
}

fn run(options: Options) {
  // The surveyor is told of each part that the check names.
  claim every reach.check(_) failed refusal {
    fails Failure { cause: :refused, messages }
      and messages == refusal.parts.map(names => unreached_message(names))
  }

  // A run only succeeds if all of the report was written.
  claim if succeeds { io.write_stdout returned _ }

  benchmarks = read_file(options.benchmarks, input.read_benchmarks)
  network = read_file(options.observations, text => input.read_network(text, benchmarks))
  reach.check(network) catch e { fail refused(e.parts.map(names => unreached_message(names))) }

  division_file = read_division_file(options, network)
  divided = division.divide(network, propose(division_file, network, options.cells))
  unobserved = unobserved_marks(network, benchmarks, division_file)
  policy = rejection_policy(options, network)
  (kept, rejections) = fit_network(network, divided, options.sigma_in_meters(), policy)

  text = Report { fit: kept, rejections, unobserved }.text()
  io.write_stdout(text) catch e {
    fail Failure { cause: :output_lost, messages: ["the report is incomplete: {e.unquoted()}"] }
  }
}

fn main() -> u8 {
  options = cli.read<Options>("helmert") catch e { return cli.report(e) }
  run(options) catch failure {
    for message in failure.messages { Log.line("helmert: {system.unquoted_line(message)}") }
    return failure.cause.exit_code
  }

  0
}
