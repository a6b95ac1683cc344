// A zone as the command line gives it, which is NAME=PAGES or NAME=PAGES:MIN.
import ./zones { Pages, Zone }

pub data ZoneArgument { name: Text, size: Pages, min: Pages? }
  where size > 0 and (min else 0) <= size

pub ZoneArgument is Shown {
  fn text(self) -> Text {
    if @min is some(pages) { "{@name}={@size}:{pages}" } else { "{@name}={@size}" }
  }
}

pub ZoneArgument is FromText {
  misfit = "must be NAME=PAGES or NAME=PAGES:MIN, with 1 to 2^40 PAGES and MIN at most PAGES"

  fn read(text: Str) -> ZoneArgument? {
    // The bounds are fractions of this size, so a misread one would move them all.
    claim if result is some(zone) {
      text.cut('=') is (label, some(rest))
        and zone.name == label
        and zone.size == rest.cut(':').0.parse_digits(10)
        and if rest.cut(':').1 is some(reserve) {
          zone.min is not none and zone.min == reserve.parse_digits(10)
        } else {
          zone.min is none
        }
    }

    (name, some(numbers)) = text.cut('=') else return none
    if not can_begin_trace_line(name) { return none }
    (size_digits, min_digits) = numbers.cut(':')
    size = try parse_pages(size_digits)
    reserve: Pages? = if min_digits is some(digits) { try parse_pages(digits) } else { none }
    if size > 0 and (reserve else 0) <= size {
      ZoneArgument { name, size, min: reserve }
    } else {
      none
    }
  }
}

fn can_begin_trace_line(name: Str) -> Bool {
  not name.is_empty() and not name.starts_with("#") and not name.bytes.any(byte => byte.is_space())
}

fn parse_pages(digits: Str) -> Pages? { Pages.of(try digits.parse_digits(10)) }

// A zone that has no MIN gets its share of the reserve that the kernel chooses at boot, taking
// these zones to be all of the machine's memory.
pub fn to_zones(arguments: [ZoneArgument]) -> List<Zone> {
  claim result.size == arguments.size
  claim every at, argument in arguments {
    result[at].name == argument.name
      and result[at].size == argument.size
      and (argument.min is none or argument.min == result[at].min)
  }

  total = arguments.sum(argument => Int(argument.size))
  arguments.map(argument => Zone {
    name: argument.name,
    size: argument.size,
    min: argument.min else min(default_reserve(total) * argument.size / total, argument.size),
  })
}

// This follows calculate_min_free_kbytes in the kernel's mm/page_alloc.c, for pages of 4 KiB.
fn default_reserve(total_pages: Int) -> Int {
  kbytes_per_page = 4
  (16 * total_pages * kbytes_per_page).isqrt().clamp(128, 262_144) / kbytes_per_page
}
