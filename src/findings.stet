// Turns what the exports say about one subscriber into corrections, and cases for a person.
import ./policy { Action, Doubt, Policy, Service }
import ./rows { Row, System, is_in_date_order }
import ./walk { Entry, Subscriber }

// The rows that were compared, which the report shows as evidence.
pub data Comparison { subscriber: u64, service: Service, billed: List<Row>, current: Row? }

pub data Correction { compared: Comparison, action: Action, row: Row }

pub type Finding = correction(Correction) | doubt(Comparison, Doubt) | conflict(System, Row, Row)

fn only_row(entry: Entry) -> Row? {
  require entry is :absent | :one(_)

  if entry is :one(row) { row } else { none }
}

fn rows_by_date(entry: Entry) -> List<Row> {
  require entry is not :conflicting(_, _)
  claim is_in_date_order(result)

  match entry {
    :one(row) => [row]
    :several(terms) => terms.in_date_order()
    else => []
  }
}

spec fn has_conflict(subscriber: Subscriber) -> Bool {
  subscriber.billing is :conflicting(_, _)
    or subscriber.access is :conflicting(_, _)
    or subscriber.delivery is :conflicting(_, _)
}

spec fn conflict_in(system: System, entry: Entry) -> [Finding] {
  if entry is :conflicting(first, second) { [:conflict(system, first, second)] } else { [] }
}

// What the rules find when `own`, which is this service's entry, is set beside billing's.
spec fn findings_for(
  service: Service,
  own: Entry,
  subscriber: Subscriber,
  rules: Policy,
) -> [Finding] {
  billed: List<Row> = match subscriber.billing {
    :one(row) => [row]
    :several(terms) => terms.in_date_order()
    else => []
  }

  current: Row? = if own is :one(row) { row } else { none }
  compared = Comparison {
    subscriber: subscriber.number,
    service,
    billed: rules.terms_to_show(billed),
    current,
  }

  match rules.decide(service, billed, current) {
    :leave => []
    :correct(action, row) => [:correction(Correction { compared, action, row })]
    :refer(doubt) if not rules.is_reported(doubt, service, billed, current) => []
    :refer(doubt) => [:doubt(compared, doubt)]
  }
}

pub fn of(subscriber: Subscriber, rules: Policy) -> List<Finding> {
  // Every conflict goes to a person, and its subscriber gets no correction.
  claim if has_conflict(subscriber) {
    result
      == conflict_in(:billing, subscriber.billing)
        + conflict_in(:access, subscriber.access)
        + conflict_in(:delivery, subscriber.delivery)
  }

  // Otherwise each service is judged once, on its own row. No verdict is altered, and none is
  // dropped but a pass that the report leaves out.
  claim if not has_conflict(subscriber) {
    result
      == findings_for(:access, subscriber.access, subscriber, rules)
        + findings_for(:delivery, subscriber.delivery, subscriber, rules)
  }

  var found = List<Finding>()
  for system in System.all {
    if subscriber.entry(system) is :conflicting(first, second) {
      found.push(:conflict(system, first, second))
    }
  }

  // Two people may share the number, so a conflict in one system casts doubt on the others too.
  if not found.is_empty() { return found }

  billed: List<Row> = rows_by_date(subscriber.billing)
  for service in Service.all {
    current = only_row(subscriber.entry(service.system))
    match take rules.decide(service, billed, current) {
      :leave => {}
      :correct(action, row) => {
        compared = gather_evidence(subscriber.number, service, billed, current, rules)
        found.push(:correction(Correction { compared, action, row }))
      }
      :refer(doubt) => if rules.is_reported(doubt, service, billed, current) {
        compared = gather_evidence(subscriber.number, service, billed, current, rules)
        found.push(:doubt(compared, doubt))
      }
    }
  }

  found
}

// This copies billing's rows, and most readers need nothing, so it's only called for a finding.
fn gather_evidence(
  subscriber: u64,
  service: Service,
  billed: [Row],
  take current: Row?,
  rules: Policy,
) -> Comparison {
  Comparison { subscriber, service, billed: rules.terms_to_show(billed), current }
}

// The same corrections are found, in the same order, whatever passes the desk names.
pub proof fn passes_change_no_correction(subscriber: Subscriber, rules: Policy) {
  claim if of(subscriber, rules) returns named
      and of(subscriber, Policy { ..rules, passes: [] }) returns plain {
    named.filter(finding => finding is :correction(_))
      == plain.filter(finding => finding is :correction(_))
  }
}

// A reader who has no row on a pass gets the same findings as if the desk named none.
pub proof fn passes_affect_only_their_holders(subscriber: Subscriber, rules: Policy) {
  require every row: Row {
    if subscriber.billing.has(row) or subscriber.access.has(row) or subscriber.delivery.has(row) {
      not rules.passes.has(row.plan)
    }
  }

  claim if of(subscriber, rules) returns named
      and of(subscriber, Policy { ..rules, passes: [] }) returns plain {
    named == plain
  }

  prove if subscriber.billing is :several(terms) {
    every row in terms.in_date_order() {
      subscriber.billing.has(row) and not rules.passes.has(row.plan)
    }
  }
}
