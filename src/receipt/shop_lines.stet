// Finds the lines of a receipt that the shop has named. Each is then read as if it had the usual
// words for its kind, so the other rules needn't know about the shop.
part of receipt

// What the shop calls a line, which may be one of several that a name takes.
pub data Named {
  kind: shop.Kind,
  void: VoidSign? = none,
  may_be_payment: Bool = false,  // an omitted gift card, say, may have been spent and not sold
}

// What says that the name is being voided.
pub type VoidSign = word | banner

fn Named.is_goods(self) -> Bool { @kind.is_goods and @void is none }

// The lines from `start` up to `end` have one of the shop's names.
data Fit { start: Size, end: Size, named: Named }

fn with_names_marked(take lines: List<Placed>, shop: Shop, margins: Margins) -> List<Placed> {
  // The shop's names change no text and no amount.
  claim result.size == (old lines).size
    and every at, line in result { line == Placed { ..(old lines)[at], named: line.named } }

  if shop.is_empty() { return lines }
  var walk = Walk.for_names(margins), done = 0
  for fit in fits_in(lines, shop) {
    for at in done..fit.start { _ = walk.pass(lines, at) }
    done = fit.start
    if fit.named.is_goods() and not walk.allows_goods(lines[fit.start]) { continue }
    for at in fit.start..fit.end { lines[at].named = fit.named }
  }

  lines
}

// Returns the name that fits each line, wherever the line stands.
pub fn names_on(source: [SourceLine], shop: Shop) -> List<Named?> {
  var found: List<Named?> = List.filled(source.size, none)
  for fit in fits_in(all_placed(source, shop), shop) { found[fit.start..fit.end].fill(fit.named) }
  found
}

// A name's first line is tried before its later ones, so the longest fit counts.
fn fits_in(lines: [Placed], shop: Shop) -> List<Fit> {
  var fits = List<Fit>(), start = 0
  while start < lines.size {
    fit = fit_from(lines, start, shop) else unpriced_payment_at(lines, start, shop)
    if fit is some(found) { fits.push(found) }
    start = fit?.end else start + 1
  }

  fits
}

fn fit_from(lines: [Placed], start: Size, shop: Shop) -> Fit? {
  run = try run_to_amount(lines[start..])

  // Numbers are set aside, but a line of nothing else, such as a date, doesn't start a name.
  if names.without_numbers(run[0].words()).is_empty() { return none }
  is_under_banner = follows_banner(lines, start)
  named = try (exact_name(run, shop, is_under_banner) else voided_name(run, shop, is_under_banner))

  // Payments and totals are often set to the right, and no name wraps that far in.
  is_set_apart = not named.kind.is_goods and start > 0 and run[0].is_far_from(lines[start - 1].left)
  if not is_set_apart and carries_on_name(lines, start) { return none }
  Fit { start, end: start + run.size, named }
}

// Returns the lines down to the first with an amount, if they may all be one name and its quantity.
fn run_to_amount(lines: [Placed]) -> [Placed]? {
  last = try lines.first_items(max_name_lines + 1).find_where(line => not line.may_be_in_name())
  starts_with_note = not lines[0].is_flush_left and lines[0].is_indented_from(lines[last].left)
  if lines[last].amount is none or starts_with_note { none } else { lines[..last + 1] }
}

fn exact_name(run: [Placed], shop: Shop, is_under_banner: Bool) -> Named? {
  kind = try shop.kind_of(run.flat_map(line => line.words()))
  is_money = run.any(line => line.is_negative() or cards.has_card_number(line.printed_label()))
  if kind.is_goods and is_money { return none }

  // The void of a key at 0.00 has no minus sign.
  is_void = is_under_banner and kind.is_key() and run[run.size - 1].cents() == 0
  if is_void { return Named { kind, void: :banner } }
  label = run.map(line => line.printed_label()).join(" ".bytes)
  Named { kind, may_be_payment: kind == :omit and labels.is_payment(label) }
}

// Finds the name in what may be a void, so that "VOID Death and Taxes" isn't taken for a tax. It's
// still for with_voids_marked to say that it is one.
fn voided_name(run: [Placed], shop: Shop, is_under_banner: Bool) -> Named? {
  priced = run[run.size - 1]
  is_announced = is_under_banner and priced.is_negative()
  if not is_announced and not run.any(line => line.spelled.contains("VOID")) { return none }
  if run.any(line => cards.has_card_number(line.printed_label())) { return none }
  (kind, others) = try shop.find_in(run.flat_map(line => line.words()))
  void: VoidSign = if labels.has_void_word(others) { :word } else { :banner }
  if void == :banner and not is_announced { return none }

  // "VOID Mug, chipped" is the mug's, but "VOID Loyalty points guide" isn't a payment's.
  may_say_more = kind.is_goods
    and not labels.has_tills_word(others)
    and (is_announced or starts_void(run[0], priced))
  says_more = others.words().any(word => not labels.is_usual_in_void(word))
  if says_more and not may_say_more { none } else { Named { kind, void } }
}

fn starts_void(first: Placed, priced: Placed) -> Bool {
  if first.may_be_goods() { return labels.is_plainly_void(first.unmarked_label()) }
  labels.has_void_word(first.spelled) and (first.amount is not none or priced.is_negative())
}

// Like a gift card, the shop's payment may have no amount, or have it on a line such as "Redeemed".
fn unpriced_payment_at(lines: [Placed], at: Size, shop: Shop) -> Fit? {
  if lines[at].amount is not none { return none }

  // Its amount may also stand outside the column of the others.
  line = Placed { ..lines[at], amount: amounts.find(spelling.of(lines[at].text)) }
  named = try (exact_name([line], shop, false) else voided_name([line], shop, false))
  if named.kind != :payment { return none }
  if run_to_amount(lines[at..]) is not none and carries_on_name(lines, at) { return none }

  is_payment = line.amount is not none
    or line.spelled is [.., '0'..='9']
    or (lines.get(at + 1) is some(next) and labels.hints_at_payment_detail(next.label()))
    or (line.is_flush_left and not starts_longer_name(lines, at))
  if is_payment { Fit { start: at, end: at + 1, named } } else { none }
}

// As "Points" does above "of View   9.00", or above that item's void.
fn starts_longer_name(lines: [Placed], at: Size) -> Bool {
  run = run_to_amount(lines[at..]) else return false
  priced = run[run.size - 1]
  is_void = follows_banner(lines, at) or run.any(line => labels.has_void_word(line.spelled))
  (is_void or priced.is_item_or_total())
    and not labels.is_summary(priced.label())
    and not labels.is_payment(priced.label())
    and every below in at + 1..at + run.size { carries_on_name(lines, below) }
}

fn follows_banner(lines: [Placed], at: Size) -> Bool { at > 0 and lines[at - 1].is_void_banner() }

// The line's words and numbers, without its quantity or its amount.
fn Placed.words(self) -> Name {
  if @quantity is not none { return [] }
  shop.words_on(@text[..quantities.find(@printed_label()).0])
}
