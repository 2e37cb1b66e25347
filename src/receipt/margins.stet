// Finds the old paper's margins, and measures a line against them and against other lines.
part of receipt

// Registers center and align their text to within a few columns.
const slack = 3

// A line that starts only one column further right than another isn't indented from it.
const least_indent = 2

// A line that's indented no more than this, among the items, carries on the item above it.
const deepest_indent = 6

// Where the register put the edges of its text.
data Margins { left: Int, right: Int }

// Amounts and rules reach the right margin. A slip with neither may have nothing but centered
// lines, so its leftmost line says nothing about the left margin.
fn margins_of(all: [Placed]) -> Margins {
  lines = all.filter(line => line.shows_margins())
  full = lines.filter(line => line.amount is not none or line.is_rule())
  if full.is_empty() { return Margins { left: 0, right: rightmost(lines) } }
  Margins { left: left_margin(all), right: rightmost(full) }
}

fn left_margin(lines: [Placed]) -> Int {
  lines.filter_map(line => if line.shows_margins() { line.left } else { none }).min() else 0
}

fn Placed.shows_margins(self) -> Bool { @alignment == :left and not @text.is_empty() }

fn rightmost(lines: [Placed]) -> Int { lines.map(line => line.right()).max() else 0 }

fn Placed.right(self) -> Int { @left + columns(@text) }

// Returns the column where the amount's digits end, if a gap sets it apart from its label.
fn Placed.set_off_column(self) -> Int? {
  amount = try @amount
  if amount.start - amount.label_end < 2 { return none }
  @left + columns(@text[..amount.digits_end])
}

fn Placed.is_centered(self, margins: Margins, section: Section) -> Bool {
  if @alignment != :left { return @alignment == :center }
  indent = @left - margins.left
  rest = margins.right - @right()
  is_even = indent > 0 and (indent - rest).abs() <= slack
  if section == :sale { return is_even and indent > deepest_indent }
  is_even or (indent > deepest_indent and rest > slack)
}

// Whether the line, or its last field, was set against the right margin.
fn Placed.is_flush_right(self, margins: Margins) -> Bool {
  is_spaced_out = @left - margins.left > deepest_indent or @spelled.contains("   ")
  @alignment == :right or (is_spaced_out and margins.right - @right() <= slack)
}

fn Placed.is_indented_from(self, left: Int) -> Bool { @left - left >= least_indent }

// A column of counts is aligned to the right, so the spaces before one aren't an indent.
fn Placed.starts_with_count(self) -> Bool {
  (first, _) = @spelled.cut(' ')
  first.size <= 2 and first.to_u64() is not none
}

// Whether this would belong to a line above it that starts at the column `left`.
fn Placed.hangs_from(self, left: Int) -> Bool {
  @quantity is not none or (@is_indented_from(left) and not @is_priced(_ => @starts_with_count()))
}

// Whether this has an amount, but doesn't stand where an item would.
fn Placed.is_inset(self, items_left: Int) -> Bool {
  @amount is not none and @hangs_from(items_left)
}

fn Placed.is_far_from(self, left: Int) -> Bool { @left - left > deepest_indent }
