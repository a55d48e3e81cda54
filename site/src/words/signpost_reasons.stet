// Explains what a rest has along the way.
import ../music/rule { Rule, Signposting }
import ../music/show { Show }
import ../music/signposts { Flag }
import ./bars { bar_count, bar_span }

pub fn flag_words(flag: Flag, show: Show) -> Text {
  (rule, count) = (show.rules[flag.rule], flag.count)
  "The count of {count.bar_count().with_commas()} in {bar_span(count.from, count.to)} is over the "
    + "limit of {bar_count(plan_of(rule).limit)}, and no signpost by “{rule.label()}” fits in it."
}

fn plan_of(rule: Rule) -> Signposting {
  rule.signposts else panic("only a rule that has signposts gives one, or a flag")
}
