// Passes or fails a watch against the repairer's tolerance.
import ./rate { Rate, SecondsPerDay, Verdict }

pub type Tolerance = SecondsPerDay where 0.1 <= it <= 1000

// A row of the summary, or a stretch.
data Subject {
  name: Text,
  rate: Rate?,  // none if it wasn't measured
}

pub type Answer = yes | no(name: Text, verdict: Verdict) | cannot_tell

fn Subject.is_within(self, limit: Tolerance) -> Bool {
  @rate is some(rate) and rate.gain.abs() <= limit
}

// A watch that keeps time can show any rate up to its give or take, and mustn't be said to gain or
// lose. So a rate like that can't fail, even if it's beyond the limit.
fn Subject.is_failing(self, limit: Tolerance) -> Bool {
  @rate is some(rate) and rate.gain.abs() > limit and rate.verdict() != :unclear
}

fn judge(subjects: [Subject], limit: Tolerance) -> Answer {
  require subjects.size > 0

  if subjects.all(subject => subject.is_within(limit)) { return :yes }
  failing = subjects.filter(subject => subject.is_failing(limit))
  worst = failing.max_by(subject => (subject.rate else never).gain.abs()) else return :cannot_tell
  :no(worst.name, (worst.rate else never).verdict())
}
