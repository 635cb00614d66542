// Proves that no label can part finds that share an identifier, and so get one document paid twice.
part of report

// Nothing calls this.
pub proof fn shared_identifier_outweighs_labels(
  findings: Findings,
  terms: Terms,
  searchers: [Text],
  entries: [Entry],
  a: Entry,
  b: Entry,
) {
  require follows_from(findings, terms, searchers, entries)
  require entries.has(a), entries.has(b), counts(a, terms), counts(b, terms)
  require editions.share_an_identifier(a.ruling.document, b.ruling.document)
  claim any document in findings.documents { document.has(a) }
  claim every document in findings.documents { document.has(a) == document.has(b) }

  prove editions.are_linked(edition_of(a), edition_of(b))

  counted = counting(entries, terms)
  i = counted.find(a) else return
  j = counted.find(b) else return
  prove editions_of(counted)[i] == edition_of(a) and editions_of(counted)[j] == edition_of(b)
}
