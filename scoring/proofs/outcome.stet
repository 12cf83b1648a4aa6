// Why the objects that have no partner in a matching are the very ones that no match names.
part of outcome

spec fn ids_without_partner<Id: Exact, Value: Exact>(
  objects: [(Id, Value)],
  partners: [Size?],
) -> [Id] {
  last = objects.last() else return []
  before = ids_without_partner(objects[..objects.size - 1], partners)
  if partners.get(objects.size - 1) is some(some(_)) { before } else { before + [last.0] }
}

proof fn misses_are_unmatched<ReferenceId: Equal, ReportId: Equal, Value>(
  references: [(ReferenceId, Value)],
  partners: [Size?],
  matches: [Match<ReferenceId, ReportId>],
) {
  require references.size <= partners.size
  require every row, reference in references {
    has_reference(matches, reference.0) == (partners[row] is not none)
  }

  claim ids_without_partner(references, partners) == unmatched_references(references, matches)

  if references.size > 0 {
    misses_are_unmatched(references[..references.size - 1], partners, matches)
  }
}

proof fn phantoms_are_unmatched<ReferenceId: Equal, ReportId: Equal, Value>(
  reports: [(ReportId, Value)],
  partners: [Size?],
  matches: [Match<ReferenceId, ReportId>],
) {
  require reports.size <= partners.size
  require every column, report in reports {
    has_report(matches, report.0) == (partners[column] is not none)
  }

  claim ids_without_partner(reports, partners) == unmatched_reports(reports, matches)

  if reports.size > 0 {
    phantoms_are_unmatched(reports[..reports.size - 1], partners, matches)
  }
}
