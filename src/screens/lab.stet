// The reply to `test`.
import ../genes { Copies, Gene }
import ../loft { Loft, look_alike }
import ../records { Id, Record }
import ./chart { deduced_row }
import ./phrases { has_copies }

// The news after a lab test doesn't depend on a hidden gene.
pub proof fn news_uses_only_observations(one: Loft, other: Loft, earlier: [Record]) {
  require look_alike(one, other)

  claim studbook_news(earlier, one) == studbook_news(earlier, other)
}

// `earlier` is the records from before the test.
pub fn report(earlier: [Record], loft: Loft, id: Id, gene: Gene, copies: Copies) -> Text {
  "The lab finds that {has_copies(loft.records, id, gene, copies)}.{studbook_news(earlier, loft)}"
}

// Charts the perched birds whose rows are different from what the earlier records gave.
fn studbook_news(earlier: [Record], loft: Loft) -> Text {
  changed = loft.perches.filter(id => deduced_row(earlier, id) != deduced_row(loft.records, id))
  if changed.is_empty() {
    ""
  } else {
    " The studbook now has:\n{chart.draw(loft.records, changed)}"
  }
}
