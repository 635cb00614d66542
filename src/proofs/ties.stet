// Proves that an amount never covers, overlaps or earns in a document that doesn't cover its
// ingredient.
part of report

// Nothing calls this.
pub proof fn amount_needs_its_ingredient(
  findings: Findings,
  terms: Terms,
  searchers: [Text],
  entries: [Entry],
  amount: Size,
  number: Size,
) {
  require follows_from(findings, terms, searchers, entries)
  require amount < findings.features.size, number < findings.documents.size
  require terms.features.get(amount)?.of is some(ingredient) and every shown in findings.features {
    if shown.name == ingredient { not shown.covered_by.has(number) }
  }

  claim not findings.features[amount].covered_by.has(number)
  claim not findings.features[amount].overlapped_by.has(number)
  claim every entry in entries {
    if findings.documents[number].has(entry) {
      every half in [2 * amount, 2 * amount + 1] {
        not earns(entry, number, findings.features, half)
      }
    }
  }

  prove shows_coverage(findings, terms, entries)
    and lists_what_counts(findings.documents, terms, entries)
}
