// Finds a receipt's voids for its gift copy, and puts each on one line.
part of receipt

// Marks each void. A banner is marked too, as a void with no amount, so that it can't pass for a
// description.
fn with_voids_marked(take lines: List<Placed>) -> List<Placed> {
  // Most sales have no voids, and so no need of names.
  if not lines.any(line => line.spelled.contains("VOID")) { return lines }
  var marked = List<Placed>(), earlier = Earlier {}
  for line in take lines {
    marked.push(line)
    last = marked.size - 1
    if marked[last].amount is none {
      if marked[last].is_void_banner() { marked[last].known_kind = :void }
    } else if void_start(marked, earlier) is some(start) {
      join_from(edit marked, start)
      marked[start].known_kind = :void
    } else {
      earlier.add(marked)
      if ends_like_void(marked) { marked[last - 1].known_kind = :doubtful_void }
    }
  }

  marked
}

// What has been rung up so far. A wrapped void is told from a note such as "Void if opened" by
// repeating one of these names.
data Earlier {
  names: Set<Name> = Set(),
  goods: names.Index = names.Index(),
  discounts: Set<(Name, Int?)> = Set(),
}

// Adds the last line, with each run of lines above it that may be part of its name.
fn Earlier.add(edit self, lines: [Placed]) {
  priced = lines[lines.size - 1]
  for start in first_name_line(lines)..lines.size {
    if lines[start].is_indented_from(priced.left) { continue }  // It's a note on the item above.
    name = name_in(lines[start..])
    if priced.is_negative() { @discounts.add((name, priced.cents())) } else { @goods.add(name) }
    if not name.is_empty() { @names.add(name) }
  }
}

// If the last line has a void's amount, this returns where the void starts.
fn void_start(lines: [Placed], earlier: Earlier) -> Size? {
  last = lines.size - 1
  priced = lines[last]
  for start in first_name_line(lines)..lines.size {
    name = name_in(lines[start..])
    is_under_banner = start > 0 and lines[start - 1].is_void_banner()
    is_plain = priced.is_negative() and (start == last or priced.quantity is not none)
    if is_under_banner {
      may_undo = priced.is_negative() or priced.named?.void == :banner
      if is_plain or (may_undo and earlier.names.has(name)) { return start }
      if earlier.discounts.has((name, priced.cents())) { return start }
    }

    if lines[start].says_void() {
      if is_plain or start == last { return start }

      // As in "VOID ITEM Rosetta Stone" above "bookends   -45.00".
      is_one_name = priced.named is not none and priced.named == lines[start].named
      may_end_name =
        priced.is_negative() and (is_one_name or not labels.is_discount(priced.label()))
      if may_end_name and not earlier.goods.longest_in(name).is_empty() { return start }
    }

    if earlier.names.has(name) and lines[start..].any(line => line.says_void()) { return start }
  }

  none
}

// "VOID Rosetta" above "bookends   -45.00" can't be told from "Void if opened" above a discount. If
// it's a payment's void, it changes no item either way.
fn ends_like_void(lines: [Placed]) -> Bool {
  [.., above, priced] = lines else return false
  priced.is_negative()
    and above.is_flush_left
    and above.amount is none
    and labels.has_void_word(above.spelled)
    and not labels.is_payment(above.label())
    and not priced.has_discount_words()
}

// The words on these lines, without their numbers, their quantity or the word VOID.
fn name_in(lines: [Placed]) -> Name {
  words = lines.flat_map(line => names.of(line.text[..quantities.find(line.printed_label()).0]))
  names.without_numbers(words).filter(word => not labels.is_void_word(word.upper_ascii()))
}

fn Placed.says_void(self) -> Bool {
  labels.is_void(@label()) and (not @may_be_goods() or labels.is_plainly_void(@unmarked_label()))
}

// A spelling can't tell "★VOID☆" from "VOID 茶碗", which names an item.
fn Placed.is_void_banner(self) -> Bool {
  @amount is none
    and labels.is_void_banner(@spelled)
    and not @text.any(cell => cell.glyph is :char(char) and unicode.is_letter(char))
}
