// Ranks recurring faults by all the minutes that were traced to them.
import ./delay { Fault }
import ./incidents { Incident, unexplained_part }

// What makes two incidents the same fault happening again.
pub table Grouping | label: Str {
  place            | "By place"
  train            | "By train"
  kind             | "By kind"
}

// `site` is the place or the train, and is empty when faults are grouped by their kind alone.
pub data Culprit { fault: Fault, site: Text }

pub fn culprit_of(incident: Incident, grouping: Grouping) -> Culprit? {
  claim (result is none) == (incident.delay.fault is none)
  claim if result is some(culprit) {
    culprit.fault == incident.delay.fault
      and (grouping != :place or culprit.site == incident.delay.place)
      and (grouping != :train or culprit.site == incident.delay.train)
      and (grouping != :kind or culprit.site.is_empty())
  }

  site = match grouping {
    :place => incident.delay.place[..]
    :train => incident.delay.train[..]
    :kind => ""
  }

  Culprit { fault: try incident.delay.fault, site }
}

pub data Recurring { culprit: Culprit, total: Int = 0, incidents: List<Incident> = [] }

pub fn Recurring.own(self) -> Int { @incidents.sum(it => it.own) }
pub fn Recurring.knock_on(self) -> Int { @total - @own() }

// The minutes that it usually begins with.
pub fn Recurring.typical(self) -> F64 { F64(@incidents.sum(it => it.size)) / F64(@incidents.size) }

pub fn Recurring.is_small_and_recurring(self) -> Bool { @incidents.size >= 3 and @typical() <= 5.0 }

pub fn rank(incidents: [Incident], grouping: Grouping) -> List<Recurring> {
  claim every i in 1..result.size { result[i - 1].total >= result[i].total }
  claim every row in result { row.total == row.incidents.sum(it => it.total) }
  claim every row in result {
    row.incidents == incidents.filter(it => culprit_of(it, grouping) == row.culprit)
  }

  claim result.all_distinct(row => row.culprit)
    and every row in result { not row.incidents.is_empty() }

  // The ranking and the unexplained total hold every minute between them.
  claim result.sum(row => row.total) + incidents.sum(unexplained_part)
    == incidents.sum(it => it.total)

  var rows = Map<Culprit, Recurring>()
  for at, incident in incidents {
    invariant every culprit, row in rows {
      row.culprit == culprit
        and not row.incidents.is_empty()
        and row.total == row.incidents.sum(it => it.total)
    }

    invariant every culprit: Culprit {
      (rows.get(culprit)?.incidents else [])
        == incidents[..at].filter(it => culprit_of(it, grouping) == culprit)
    }

    invariant rows.values().sum(row => row.total) + incidents[..at].sum(unexplained_part)
      == incidents[..at].sum(it => it.total)

    culprit = culprit_of(incident, grouping) else continue
    edit row = rows.get_or_insert(culprit, Recurring { culprit })
    row.total += incident.total
    row.incidents.push(incident)
  }

  rows.values().sorted_by(row => (-row.total, Int(row.culprit.fault), row.culprit.site))
}

// A fault's rank, and the one that it would have if only its own minutes counted.
pub data Ranks { as_traced: Int, as_logged: Int }

// Returns each row's ranks. They count from 1, and faults that tie share one.
pub fn ranks_in(rows: [Recurring]) -> List<Ranks> {
  claim result.size == rows.size and every at, row in rows {
    result[at].as_traced == 1 + rows.count(other => other.total > row.total)
      and result[at].as_logged == 1 + rows.count(other => other.own() > row.own())
  }

  totals = rows.map(row => row.total).sorted()
  owns = rows.map(row => row.own()).sorted()
  rows.map(row => Ranks {
    as_traced: rank_among(totals, row.total),
    as_logged: rank_among(owns, row.own()),
  })
}

// It searches and doesn't count, since a ranking by train can have tens of thousands of rows.
fn rank_among(sorted: [Int], minutes: Int) -> Int {
  proved require every at in 1..sorted.size { sorted[at - 1] <= sorted[at] }
  claim result == 1 + sorted.count(other => other > minutes)

  1 + sorted.size - sorted.partition_point(other => other <= minutes)
}
