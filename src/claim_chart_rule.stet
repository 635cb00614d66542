// What a chart has to say, for the claims in claim_chart.stet and charts.stet. None of this is
// built.
part of claim_chart

// Whether each status is the report's, and just what none of the documents covers is uncovered.
pub spec fn Chart.agrees_with(self, features: [Coverage]) -> Bool {
  @rows.size == features.size
    and every at, row in @rows {
      row.feature == features[at].name
        and row.cells.size == @documents.size
        and every column, it in row.cells { it.agrees_with(features[at], @documents[column]) }
    }
    and @uncovered
      == features
        .filter(shown => every number in @documents { not shown.covered_by.has(number) })
        .map(shown => shown.name)
    and @covers_claim == @uncovered.is_empty()
}

// A report never has a document in two of a feature's lists.
spec fn Cell.agrees_with(self, shown: Coverage, number: Size) -> Bool {
  is_covered = shown.covered_by.has(number)
  is_overlapped = shown.overlapped_by.has(number)
  match @status {
    :covered => is_covered
    :overlapped => is_overlapped and not is_covered
    :detached => shown.detaches(number) and not is_covered and not is_overlapped
    :outside | :missing => not shown.detaches(number) and not is_covered and not is_overlapped
  }
}

spec fn is_confirmed(at: Size, feature: Feature, entry: Entry, find: Find) -> Bool {
  entry.ruling.confirmed.has(at) and find.mappings.get(at)?.feature == feature.name
}

// Whether it's word for word one of the find's confirmed mappings for the feature.
pub spec fn Quote.is_from(self, criterion: Criterion, entry: Entry, find: Find) -> Bool {
  @find == entry.find
    and @searcher == entry.searcher
    and @citation == entry.ruling.document
    and any at, mapping in find.mappings {
      is_confirmed(at, criterion.feature, entry, find)
        and @passage == mapping.passage
        and @location == mapping.location
        and @range == mapping.range
        and evidence.fit(mapping, criterion) == @fit
        and evidence.converted(mapping, criterion) == @converted
    }
}

spec fn is_better(fit: Fit, other: Fit) -> Bool {
  (fit is :stated | :inside and other is :overlapping | :outside)
    or (fit is :overlapping and other is :outside)
}

// Whether a mapping with this fit and citation has a better fit, or as good a one and an earlier
// date.
pub spec fn Quote.loses_to(self, fit: Fit, citation: Citation) -> Bool {
  is_better(fit, @fit) or (not is_better(@fit, fit) and citation.published < @citation.published)
}

// Whether there's a quote if the find has a confirmed mapping for the feature, and none beats it.
pub spec fn is_unbeaten(best: Quote?, criterion: Criterion, entry: Entry, find: Find) -> Bool {
  every at, mapping in find.mappings {
    if is_confirmed(at, criterion.feature, entry, find) {
      best is some(quote)
        and evidence.fit(mapping, criterion) is some(fit)
        and not quote.loses_to(fit, entry.ruling.document)
    }
  }
}
