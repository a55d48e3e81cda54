// Flags the counts that are still too long once all of the signposts are in.
part of signposts

// There's a count before the first signpost, between each two, and after the last.
fn flags_left(
  signposts: [Signpost],
  whole: Count,
  row: Int,
  rule: Int,
  plan: Signposting,
) -> List<Flag> {
  proved require 0 <= whole.from <= whole.to <= max_bars
  proved require every it in signposts { 0 <= it.cue.from <= it.cue.to <= max_bars }

  claim are_just_the_long_counts(result, signposts, whole, row, rule, plan)

  var flags = List<Flag>()
  for i in 0..=signposts.size {
    count = Count {
      from: if i == 0 { whole.from } else { signposts[i - 1].cue.to },
      to: if i == signposts.size { whole.to } else { signposts[i].cue.from },
    }

    if count.bar_count() > plan.limit { flags.push(Flag { row, count, rule }) }
  }

  flags
}

// A count is flagged just when it's over the limit.
spec fn are_just_the_long_counts(
  flags: [Flag],
  signposts: [Signpost],
  whole: Count,
  row: Int,
  rule: Int,
  plan: Signposting,
) -> Bool {
  every i in 0..=signposts.size {
    count = count_before(i, signposts, whole)
    if count.to - count.from > plan.limit { flags.has(Flag { row, count, rule }) }
  }
    and every flag in flags {
      flag.row == row
        and flag.rule == rule
        and flag.count.to - flag.count.from > plan.limit
        and any i in 0..=signposts.size { flag.count == count_before(i, signposts, whole) }
    }
}
