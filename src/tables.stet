// The report's tables, of the kinds, the years and the policies.
part of report

fn Study.kinds_section(self, featured: Outcome) -> Text {
  var rows: List<List<Text>> = [
    ["Kind", "Families", "Wished", "Sits", "Out", "Success", "Hoarded", "No sitter", "Worst trial"],
  ]
  for index, kind in @circle.kinds {
    evenings = featured.kinds[index].evenings
    var row: List<Text> = [kind.name, "{kind.families}"]
    row.push(@per_year(evenings.wishes, kind.families))
    row.push(@per_year(evenings.sits, kind.families))
    row.append(@evenings_cells(evenings.rate(), evenings.requests, kind.families))
    row.push(success_text(featured.kinds[index].worst_trial))
    if not verdict.meets(evenings.rate(), @minimum) { row.push("left out") }
    rows.push(row)
  }

  "How each kind fares, in evenings per family per year\n"
    + unicode.format_table(rows, [Align.left][..] + List.filled(8, Align.right))
}

// An average over the years can hide a supply that's draining away or piling up, so this shows
// each.
fn Study.supply_section(self, featured: Outcome) -> Text {
  var rows: List<List<Text>> = [["Year", "Tokens", "Success"]]
  for index, year in featured.years {
    rows.push(["{index + 1}", @per_family(year.supply), success_text(year.evenings.rate())])
  }

  ledger = featured.ledger
  held = featured.final_supply()
  opening = if @stage().has_tokens_today { "{ledger.opening.with_commas()} opening + " } else { "" }
  "Year by year, with the tokens per family at each year's end\n"
    + unicode.format_table(rows, List.filled(3, Align.right))
    + "Over all trials: {opening}{ledger.granted.with_commas()} granted"
    + " - {ledger.dues.with_commas()} in dues - {ledger.departed.with_commas()} departed"
    + " = {held.with_commas()} held.\n"
}

// Returns the columns Out, Success, Hoarded and No sitter.
fn Study.evenings_cells(self, rate: Rate, requests: Int, families: Int) -> List<Text> {
  [
    @per_year(rate.outings, families),
    success_text(rate),
    share_text(rate.wishes - requests, rate.wishes),
    share_text(requests - rate.outings, rate.wishes),
  ]
}

fn Part.cell(self, shown: Policy) -> Text {
  match self {
    :one_off => if shown.one_off > 0 { "+{shown.one_off}" } else { "{shown.one_off}" }
    :grant => "{shown.grant}"
    :dues => "{shown.dues}"
    :cap => policy.cap_text(shown.cap)
  }
}

fn Part.is_only_change(self, featured: Policy, other: Policy) -> Bool {
  (self == :one_off or other.one_off == featured.one_off)
    and (self == :grant or other.grant == featured.grant)
    and (self == :dues or other.dues == featured.dues)
    and (self == :cap or other.cap == featured.cap)
}

// Compares the featured policy with those that differ from it in just one way.
fn Study.one_change_at_a_time(self, featured: Policy) -> List<Text> {
  var sections = List<Text>()
  for part in @stage().parts {
    others = @summaries.filter(other => part.is_only_change(featured, other.policy))
    if others.size > 1 { sections.push(@comparison(part.title, others, featured)) }
  }

  sections
}

fn Study.comparison(self, title: Str, summaries: [Summary], featured: Policy) -> Text {
  parts = @stage().parts
  var headings: List<Text> = [""]
  for part in parts { headings.push(part.heading) }
  headings.append(["Tokens", "Out", "Success", "Hoarded", "No sitter", "Left out"])
  alignments = List.filled(headings.size - 1, Align.right)

  // The sort is stable, so the policies of each one-off stay in the order of a tie.
  var order = List.filled_by(summaries.size, index => index)
  order.sort_by_int(index => summaries[index].policy.one_off)

  var rows: List<List<Text>> = [headings]
  for index in order {
    compared = summaries[index]
    var row: List<Text> = [if compared.policy == featured { ">" } else { "" }]
    for part in parts { row.push(part.cell(compared.policy)) }
    row.push(@per_family(compared.final_supply))
    row.append(@evenings_cells(compared.rate(), compared.requests, @circle.families()))
    if @left_out(compared) is some(names) { row.push(names) }
    rows.push(row)
  }

  "{title}\n" + unicode.format_table(rows, alignments)
}

// Names the kinds that miss the minimum, if any do.
fn Study.left_out(self, compared: Summary) -> Text? {
  var names = List<Str>()
  for index, kind in @circle.kinds {
    if not verdict.meets(compared.kinds[index], @minimum) { names.push(kind.name) }
  }

  if names.is_empty() { return none }
  if names.size == @circle.kinds.size { "every kind" } else { names.join(", ") }
}

fn share_text(count: Int, wishes: Int) -> Text {
  if wishes == 0 { "0.0%" } else { "{(100.0 * F64(count) / F64(wishes)).to_fixed(1)}%" }
}
