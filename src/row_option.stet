// Reads the values of --fall or --rise. Each is N, for every link, or LINK=N, for one.
import ./history { RowLength }

pub table Problem | message: LogLine {
  bad_number      | "has to be a whole number from 1 to 100"
  unlisted_link   | "names a link that isn't listed"
}

pub data Refusal { option: LogLine, problem: Problem }

// Returns each link's number. Its own outranks the plain one, and of either kind the last counts.
pub fn read(option: LogLine, values: [Text], links: [Text]) -> List<RowLength> {
  var plain: RowLength = 1, own = Map<Text, RowLength>()
  for value in values {
    // A link's name may have an = in it.
    match value.cut_last('=') {
      (digits, none) => plain = parse_length(option, digits)
      (link, some(digits)) => {
        if not links.has(link) { fail Refusal { option, problem: :unlisted_link } }
        own[link] = parse_length(option, digits)
      }
    }
  }

  links.map(link => own.get(link) else plain)
}

fn parse_length(option: LogLine, digits: Str) -> RowLength {
  number = digits.parse_digits(10) else fail Refusal { option, problem: :bad_number }
  RowLength.of(number) else fail Refusal { option, problem: :bad_number }
}
