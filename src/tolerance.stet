// Passes or fails a watch against the repairer's tolerance.
import ./analysis { Measurement }
import ./rate { Rate, SecondsPerDay, Verdict }
import ./summary { Row }

pub type Tolerance = SecondsPerDay where 0.1 <= it <= 1000

// A row of the summary, or a stretch.
data Subject {
  name: Text,
  rate: Rate?,  // none if it wasn't measured
}

pub type Answer = yes | no(name: Text, verdict: Verdict) | cannot_tell

pub data Judgment { limit: Tolerance, answer: Answer }

fn Subject.is_within(self, limit: Tolerance) -> Bool {
  @rate is some(rate) and rate.gain.abs() <= limit
}

// A watch that keeps time can show any rate up to its give or take, and mustn't be said to gain or
// lose. So a rate like that can't fail, even if it's beyond the limit.
fn Subject.is_failing(self, limit: Tolerance) -> Bool {
  @rate is some(rate) and rate.gain.abs() > limit and rate.verdict() != :unclear
}

fn judge(subjects: [Subject], limit: Tolerance) -> Answer {
  require subjects.size > 0

  if subjects.all(subject => subject.is_within(limit)) { return :yes }
  failing = subjects.filter(subject => subject.is_failing(limit))
  worst = failing.max_by(subject => (subject.rate else never).gain.abs()) else return :cannot_tell
  :no(worst.name, (worst.rate else never).verdict())
}

pub fn judge_rows(rows: [Row], limit: Tolerance) -> Judgment {
  subjects = rows.map(row => Subject { name: row.name, rate: row.figures?.stretch.rate })
  Judgment { limit, answer: judge(subjects, limit) }
}

pub fn judge_stretches(stretches: [Measurement], limit: Tolerance) -> Judgment {
  subjects = List.filled_by(stretches.size, at => {
    Subject { name: "stretch {at + 1}", rate: stretches[at].rate }
  })

  Judgment { limit, answer: judge(subjects, limit) }
}
