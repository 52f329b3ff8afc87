// Lets a rate edit skip a segment without reading it.
import ./sales { Sale }
import ./scope { Day, Scope }
import ./vocabulary { Vocabulary }

pub data Summary { vocabulary: Vocabulary, first_day: Day, last_day: Day }

// Whether the summary lets through every rate that covers one of these sales.
pub spec fn Summary.admits(self, sales: [Sale]) -> Bool {
  every sale in sales {
    every scope: Scope {
      if scope.covers(sale.facts) { @may_overlap(scope) }
    }
  }
}

pub fn Summary.of(sales: [Sale]) -> Summary {
  require sales.size > 0

  // A segment is never skipped for a rate that covers one of its sales.
  claim result.admits(sales)

  day = sales[0].facts.day
  var summary = Summary { vocabulary: Vocabulary {}, first_day: day, last_day: day }
  for sale in sales {
    summary.vocabulary.add(sale.facts.names)
    summary.first_day = min(summary.first_day, sale.facts.day)
    summary.last_day = max(summary.last_day, sale.facts.day)
  }

  summary
}

pub fn Summary.may_overlap(self, scope: Scope) -> Bool {
  (scope.first_day else @last_day) <= @last_day
    and (scope.last_day else @first_day) >= @first_day
    and @vocabulary.has_all(scope.names)
}
