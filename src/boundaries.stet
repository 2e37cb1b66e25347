// Tells receipts apart where the register sent no cut between them, as in a journal file.
import ./amounts
import ./labels
import ./spelling
import ./stream { Slip }

// A receipt starts wherever the slip's opening lines come again between two final totals. One
// total wouldn't do, since a footer may repeat the shop's name.
pub fn receipts_in(take slip: Slip) -> List<Slip> {
  if slip.cut is not none { return [slip] }
  var later = List<Slip>()
  for start in starts(slip).reversed() {
    later.push(Slip { lines: slip.lines.split_off(start), is_undecoded: slip.is_undecoded })
  }

  // The commands that ended the slip now end its last receipt.
  if edit later.first() is some(last) {
    last.commands = replace(edit slip.commands, [])
    last.ends_in_unknown_command = replace(edit slip.ends_in_unknown_command, false)
  }

  later.push(slip)
  later.reverse()
  for edit receipt in later { receipt.decode() }
  later
}

// Returns where each receipt but the first starts.
fn starts(slip: Slip) -> List<Size> {
  spelled = slip.lines.map(line => {
    decoded = if slip.is_undecoded { stream.from_utf8(line.cells) } else { none }
    copy spelling.of(decoded else line.cells).trim()
  })

  first = spelled.find_where(line => not line.is_empty()) else return []
  name = spelled[first..].find_where(line => not spelling.words(line).is_empty()) else return []
  opening = spelled[first..first + name + 1]

  var found = List<Size>(), follows_total = false, candidate: Size? = none
  for at, line in spelled {
    if is_final_total(line) {
      if candidate.take() is some(start) { found.push(start) }
      follows_total = true
    } else if follows_total and spelled.slice(at, at + opening.size) == opening {
      candidate = at
    }
  }

  found
}

fn is_final_total(line: [u8]) -> Bool {
  amounts.find(line) is some(amount) and labels.is_final_total(line[..amount.label_end])
}
