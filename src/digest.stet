// Puts together all that the digest says, once the logs have been read.
import ./catalog { Template }
import ./causes { Cause }
import ./incidents { IncidentSummary }
import ./intake { Intake, Period }
import ./known { Known }
import ./message_ids
import ./problems { Problem }
import ./scope { Percent }
import ./totals { Counts, Group }
import ./windows { Minutes }

// Each list has the most trouble first.
pub data Digest {
  attempts: Int,
  bad_rows: Int,
  period: Period?,
  total: Counts,
  causes: List<(Cause, Counts)>,
  problems: List<Problem>,
  incidents: List<IncidentSummary>?,  // This is none unless they were asked for.
  providers: List<Group>,
  customers: List<Group>,
  templates: List<Template>,
  shown_ids: Map<Text, Text>?,  // How each example's id is printed, if ids were asked for.
  has_history: Bool,            // If this is false, nothing says which templates are new.
}

pub fn Digest.of(
  intake: Intake,
  threshold: Percent,
  known: Known?,
  window: Minutes? = none,
  with_ids: Bool = false,
) -> Digest {
  claim result.bad_rows == intake.bad_rows
  claim result.has_history == (known is not none)

  templates = intake.catalog.templates(intake.ledger.blamed_shapes(), known else Known.empty())
  Digest {
    attempts: intake.attempts,
    bad_rows: intake.bad_rows,
    period: intake.period,
    total: totals.overall(intake),
    causes: totals.by_cause(intake),
    problems: problems.find(intake, threshold),
    incidents: window.map(minutes => incidents.find(intake, minutes, threshold, templates)),
    providers: totals.by_provider(intake),
    customers: totals.by_customer(intake),
    shown_ids: if with_ids { message_ids.of_examples(templates, intake.ledger) } else { none },
    templates,
    has_history: known is not none,
  }
}
