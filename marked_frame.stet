// The public call for a frame with marks, and its claims. scoring/marks.stet has the rules that it
// applies, and proofs/marked_frame.stet has its lemmas.
part of idtrack

// Scores the next frame as `add_frame` does, but the references whose ids are in `ignored` needn't
// be followed, and the reports whose ids are in `optional` needn't have a reference.
//
// All the objects are assigned as equals. A report is excused if it went to an ignored reference,
// or if it's optional and went to nothing. The frame is then scored as if the ignored references
// and the excused reports hadn't been listed.
//
// A mark is for this frame alone, and one for an id that isn't listed does nothing.
pub fn Scorer.add_marked_frame<ReferenceId, ReportId, Reference, Report, E>(
  edit self,
  references: [(ReferenceId, Reference)],
  reports: [(ReportId, Report)],
  distance: fn(Reference, Report) -> F64 fails E,
  ignored: [ReferenceId] = [],
  optional: [ReportId] = [],
) -> ignorable MarkedFrameResult<ReferenceId, ReportId> fails FrameError | E {
  claim succeeds
    == (input.has_distinct_ids(references)
      and input.has_distinct_ids(reports)
      and references.all(
        reference => reports.all(report => distance(reference.1, report.1) >= 0.0)
      ))

  claim if fails { identical(self, old self) }
  claim identical(@limit, old @limit)

  // Each object comes to exactly one end, and the lists hold nothing else.
  claim if succeeds {
    every reference in references {
      is_exactly_one(
        outcome.has_reference(result.matches, reference.0),
        result.misses.has(reference.0),
        ignored.has(reference.0),
      )
    }
  }

  claim if succeeds {
    every report in reports {
      is_exactly_one(
        outcome.has_report(result.matches, report.0),
        result.phantoms.has(report.0),
        outcome.has_excuse(result.excused, report.0),
      )
    }
  }

  spec ignored_count = references.count(reference => ignored.has(reference.0))
  claim if succeeds {
    result.matches.size + result.misses.size + ignored_count == references.size
      and result.matches.size + result.phantoms.size + result.excused.size == reports.size
  }

  claim if succeeds {
    @scores().matches == (old self).scores().matches + result.matches.size
      and @scores().references == (old self).scores().references + references.size - ignored_count
      and @scores().reports == (old self).scores().reports + reports.size - result.excused.size
      and @scores().ignored == (old self).scores().ignored + ignored_count
      and @scores().excused == (old self).scores().excused + result.excused.size
  }

  claim if succeeds { outcome.is_one_to_one(result.matches) }
  claim if succeeds {
    every found in result.matches {
      input.is_within(found.distance, @limit) and any reference in references {
        any report in reports {
          found.reference == reference.0
            and found.report == report.0
            and identical(found.distance, distance(reference.1, report.1))
        }
      }
    }
  }

  // A report is only excused by an ignored reference within the limit, or by being optional.
  claim if succeeds {
    every excuse in result.excused {
      if excuse.reference is some(id) {
        ignored.has(id) and any reference in references {
          any report in reports {
            id == reference.0
              and excuse.report == report.0
              and input.is_within(distance(reference.1, report.1), @limit)
          }
        }
      } else {
        optional.has(excuse.report)
      }
    }
  }

  // An ignored reference excuses one report at most.
  claim if succeeds {
    every one in result.excused {
      every other in result.excused {
        if one.reference is not none and one.reference == other.reference {
          one.report == other.report
        }
      }
    }
  }

  // An optional report is never held against the tracker.
  claim if succeeds {
    every report in result.phantoms { not optional.has(report) }
  }

  // No reference goes without a report that's within the limit and goes without too.
  claim if succeeds {
    every reference in references {
      every report in reports {
        if input.is_within(distance(reference.1, report.1), @limit) {
          outcome.has_assigned_either(result.matches, result.excused, reference.0, report.0)
        }
      }
    }
  }

  // A pairing within the limit keeps its report, whoever is ignored.
  claim if succeeds {
    every reference in references {
      every report in reports {
        if (old self).is_paired(reference.0, report.0)
            and input.is_within(distance(reference.1, report.1), @limit) {
          if ignored.has(reference.0) {
            outcome.has_excuse_by(result.excused, reference.0, report.0)
          } else {
            outcome.has_match(result.matches, reference.0, report.0)
          }
        }
      }
    }
  }

  // Only the matches and misses change what's remembered, so an excuse makes no pairing, ends none,
  // and neither adds a switch or a break nor hides a later one.
  claim if succeeds { @has_pairings_after(old self, result.matches) }
  claim if succeeds { @counts_changes(old self, result.matches) }
  claim if succeeds {
    @remembers(old self, FrameResult {
      matches: result.matches,
      misses: result.misses,
      phantoms: result.phantoms,
    })
  }

  // No other way to assign these objects keeps those pairings and assigns more of them.
  spec distances =
    references.map(reference => reports.map(report => distance(reference.1, report.1)))
  claim if succeeds {
    (old self).allows_at_most(
      result.matches.size + outcome.count_taken(result.excused),
      references,
      reports,
      distances,
    )
  }

  // A duplicate is a phantom that's within the limit of a reference that isn't ignored.
  claim if succeeds {
    @scores().duplicates
      == (old self).scores().duplicates
        + @duplicates_among(references, ignored, result.phantoms, reports, distances)
  }

  // The ids only serve to number the tracks and find the marks. The proof about renaming rests on
  // this.
  claim if succeeds {
    @is_next_marked(old self, references, reports, distances, ignored, optional)
  }

  options = input.check_and_measure(references, reports, @limit, distance)
  frame = @peek_at_frame(references, reports, options)
  marks = Marks { is_ignored: flags(references, ignored), is_optional: flags(reports, optional) }
  assigned = frame.match_objects(@sequence.pairings, marks.is_ignored)

  excused = outcome.describe_excuses(references, reports, marks, assigned)
  trimmed = marks.leave_out(frame, assigned)
  kept_references = pick_ids(references, trimmed.rows)
  kept_reports = pick_ids(reports, trimmed.columns)
  spec step = Step { frame, marks, assigned, excused, trimmed, kept_references, kept_reports }
  described = @record(kept_references, kept_reports, trimmed.frame, trimmed.matching)

  proof {
    objects_are_accounted_for(step, references, reports, ignored, described)
    step_respects_distances(step, old self, references, reports, ignored, distances, described)
    prove step.cuts_down(old self, references, reports, distances, ignored, optional)
  }

  FrameResult { matches, misses, phantoms } = take described
  MarkedFrameResult { matches, misses, phantoms, excused }
}

// The ids of the objects at these indexes, each with its index for a value.
fn pick_ids<Id: Key + Copy + Owned, Value>(
  objects: [(Id, Value)],
  indexes: [Size],
) -> List<(Id, Size)> {
  claim are_picked(result, objects, indexes)

  indexes.map(index => (objects[index].0, index))
}

spec fn is_exactly_one(a: Bool, b: Bool, c: Bool) -> Bool {
  if a { not b and not c } else { b != c }
}
