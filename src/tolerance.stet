// Passes or fails a watch against the repairer's tolerance.
import ./analysis { Measurement }
import ./rate { Rate, SecondsPerDay, Verdict }
import ./summary { Row }

pub type Tolerance = SecondsPerDay where 0.1 <= it <= 1000

// A row of the summary, or a stretch.
data Subject {
  name: Text,
  rate: Rate?,  // none if it wasn't measured
}

pub type Answer = yes | no(name: Text, verdict: Verdict) | cannot_tell

pub data Judgment { limit: Tolerance, answer: Answer }

// For claims, which count in tenths of a second a day, as rates are printed.
spec fn distance(rate: Rate?) -> Int {
  if rate is some(known) { known.gain.units.abs() } else { 0 }
}

spec fn passes(rate: Rate?, limit: Tolerance) -> Bool {
  rate is some(known) and -limit.units <= known.gain.units <= limit.units
}

spec fn is_failure(rate: Rate?, limit: Tolerance) -> Bool {
  rate is some(known) and distance(rate) > max(limit.units, known.margin.units)
}

// Whether this is the earliest of the failures that are furthest from zero.
spec fn is_worst(at: Int, subjects: [Subject], limit: Tolerance) -> Bool {
  0 <= at < subjects.size and is_failure(subjects[at].rate, limit) and every i, other in subjects {
    if is_failure(other.rate, limit) {
      if i < at {
        distance(other.rate) < distance(subjects[at].rate)
      } else {
        distance(other.rate) <= distance(subjects[at].rate)
      }
    }
  }
}

// Whether this rate fails, and in the direction that's given.
spec fn bears_out(rate: Rate?, verdict: Verdict, limit: Tolerance) -> Bool {
  is_failure(rate, limit)
    and rate is some(known)
    and verdict == if known.gain.units > 0 { Verdict.gaining } else { Verdict.losing }
}

fn Subject.is_within(self, limit: Tolerance) -> Bool {
  @rate is some(rate) and rate.gain.abs() <= limit
}

// A watch that keeps time can show any rate up to its give or take, and mustn't be said to gain or
// lose. So a rate like that can't fail, even if it's beyond the limit.
fn Subject.is_failing(self, limit: Tolerance) -> Bool {
  @rate is some(rate) and rate.gain.abs() > limit and rate.verdict() != :unclear
}

fn judge(subjects: [Subject], limit: Tolerance) -> Answer {
  require subjects.size > 0
  claim (result is :yes) == every subject in subjects { passes(subject.rate, limit) }
  claim (result is :no(_, _)) == any subject in subjects { is_failure(subject.rate, limit) }
  claim if result is :no(name, verdict) {
    any at, subject in subjects {
      is_worst(at, subjects, limit)
        and name == subject.name
        and bears_out(subject.rate, verdict, limit)
    }
  }

  if subjects.all(subject => subject.is_within(limit)) { return :yes }
  failing = subjects.filter(subject => subject.is_failing(limit))
  worst = failing.max_by(subject => (subject.rate else never).gain.abs()) else return :cannot_tell
  :no(worst.name, (worst.rate else never).verdict())
}

pub fn judge_rows(rows: [Row], limit: Tolerance) -> Judgment {
  claim result.limit == limit

  // A watch is never passed with a row that's out of tolerance, or that wasn't measured.
  claim (result.answer is :yes) == every row in rows {
    row.figures is some(figures) and -limit <= figures.stretch.rate.gain <= limit
  }

  claim (result.answer is :no(_, _))
    == any row in rows { is_failure(row.figures?.stretch.rate, limit) }

  // Nor is a position blamed for what its own stretch doesn't show.
  claim if result.answer is :no(name, verdict) {
    verdict != :unclear and any row in rows {
      row.name == name
        and row.figures is some(figures)
        and figures.stretch.rate.verdict() == verdict
    }
  }

  subjects = rows.map(row => Subject { name: row.name, rate: row.figures?.stretch.rate })
  Judgment { limit, answer: judge(subjects, limit) }
}

pub fn judge_stretches(stretches: [Measurement], limit: Tolerance) -> Judgment {
  claim result.limit == limit
  claim (result.answer is :yes)
    == every stretch in stretches { -limit <= stretch.rate.gain <= limit }
  claim (result.answer is :no(_, _)) == any stretch in stretches { is_failure(stretch.rate, limit) }

  // A watch is never said to gain or lose unless one of its stretches is.
  claim if result.answer is :no(_, verdict) {
    verdict != :unclear and any stretch in stretches { stretch.rate.verdict() == verdict }
  }

  subjects = List.filled_by(stretches.size, at => {
    Subject { name: "stretch {at + 1}", rate: stretches[at].rate }
  })

  Judgment { limit, answer: judge(subjects, limit) }
}
