// Gathers the lines that were left out by their reasons, so that a common one can't hide a rare
// one.
import ./event_log { Fault, Skipped }
import ./format { without_case_or_gaps }

// `line` is the first that was left out for this reason, and `fault` is that line's.
pub data Reason { key line: Int, fault: Fault, count: Int }

// The commonest reasons, and the number of lines that were left out for any of the others.
pub data Summary { listed: List<Reason>, other_lines: Int }

pub fn summarize(skipped: [Skipped], most_listed: Size) -> Summary {
  claim result.listed.sum(reason => reason.count) + result.other_lines == skipped.size
  claim result.listed == list_reasons(skipped)[..min(list_reasons(skipped).size, most_listed)]

  reasons = list_reasons(skipped)
  cut = min(reasons.size, most_listed)
  Summary { listed: reasons[..cut], other_lines: reasons[cut..].sum(reason => reason.count) }
}

fn list_reasons(skipped: [Skipped]) -> List<Reason> {
  // Each line is counted under exactly one reason.
  claim every left_out in skipped {
    any reason in result { kind(reason.fault) == kind(left_out.fault) }
  }

  claim result.all_distinct(reason => kind(reason.fault))
  claim every reason in result { is_true_of(reason, skipped) }
  claim result.sum(reason => reason.count) == skipped.size

  // The commonest comes first, and ties go by first line.
  claim every i in 1..result.size {
    result[i - 1].count > result[i].count
      or (result[i - 1].count == result[i].count and result[i - 1].line <= result[i].line)
  }

  var found = Map<Fault, Reason>()
  for done, left_out in skipped {
    invariant every key, reason in found {
      key == kind(reason.fault) and is_true_of(reason, skipped[..done])
    }

    invariant every earlier in skipped[..done] { found.has(kind(earlier.fault)) }
    invariant found.values().sum(reason => reason.count) == done

    edit reason = found.get_or_insert(kind(left_out.fault), Reason {
      line: left_out.line,
      fault: left_out.fault,
      count: 0,
    })

    reason.count += 1
  }

  found.values().sorted_by(reason => (-reason.count, reason.line))
}

spec fn is_true_of(reason: Reason, skipped: [Skipped]) -> Bool {
  reason.count == skipped.count(left_out => kind(left_out.fault) == kind(reason.fault))
    and any at, first in skipped {
      first == Skipped { line: reason.line, fault: reason.fault }
        and every earlier in skipped[..at] { kind(earlier.fault) != kind(reason.fault) }
    }
}

// All unreadable times are one reason. Types of event are compared as they are when they're read.
fn kind(fault: Fault) -> Fault {
  match fault {
    :bad_time(_) => :bad_time("")
    :other_event(name) => :other_event(without_case_or_gaps(name))
    else => fault
  }
}
