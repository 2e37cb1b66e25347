// Tells receipts apart where the register sent no cut between them, as in a journal file.
import ./amounts
import ./labels
import ./receipt { Named }
import ./shop { Shop }
import ./spelling
import ./stream { Slip, SourceLine }

// A receipt starts wherever the slip's opening lines come again between two final totals. One
// total wouldn't do, since a footer may repeat the shop's name.
pub fn receipts_in(take slip: Slip, shop: Shop = Shop()) -> List<Slip> {
  if slip.cut is not none { return [slip] }
  var later = List<Slip>()
  for start in starts(slip, shop).reversed() {
    later.push(Slip { lines: slip.lines.split_off(start), is_undecoded: slip.is_undecoded })
  }

  // The commands that ended the slip now end its last receipt.
  if edit later.first() is some(last) {
    last.commands = replace(edit slip.commands, [])
    last.ends_in_unknown_command = replace(edit slip.ends_in_unknown_command, false)
  }

  later.push(slip)
  later.reverse()
  for edit receipt in later { receipt.decode() }
  later
}

// Returns where each receipt but the first starts.
fn starts(slip: Slip, shop: Shop) -> List<Size> {
  spelled = slip.lines.map(line => {
    decoded = if slip.is_undecoded { stream.from_utf8(line.cells) } else { none }
    copy spelling.of(decoded else line.cells).trim()
  })

  first = spelled.find_where(line => not line.is_empty()) else return []
  name = spelled[first..].find_where(line => not spelling.words(line).is_empty()) else return []
  opening = spelled[first..first + name + 1]

  named = names_on(slip, shop)
  var found = List<Size>(), follows_total = false, candidate: Size? = none
  for at, line in spelled {
    if is_final_total(line, named[at]) {
      if candidate.take() is some(start) { found.push(start) }
      follows_total = true
    } else if follows_total and spelled.slice(at, at + opening.size) == opening {
      candidate = at
    }
  }

  found
}

fn names_on(slip: Slip, shop: Shop) -> List<Named?> {
  if shop.is_empty() { return List.filled(slip.lines.size, none) }
  if not slip.is_undecoded { return receipt.names_on(slip.lines, shop) }
  decoded = slip.lines.map(line => {
    SourceLine { ..line, cells: stream.from_utf8(line.cells) else line.cells }
  })

  receipt.names_on(decoded, shop)
}

fn is_final_total(line: [u8], named: Named?) -> Bool {
  amount = amounts.find(line) else return false
  if named is not none { return named == Named { kind: :total } }
  labels.is_final_total(line[..amount.label_end])
}
