// A record of a run that both ends can see as it goes, and that's still there if the run fails.

import conveyor { Answer, Intake, Results }
import ./outcomes { Outcome }
import ./steps { Step, merged, read_each, submit }

pub shared port Heard = Transcript {
  add_step,
  add_answer,
  end,
  step_count,
  answers,
  outcomes,
  has_ended,
}

pub data Transcript {
  at_once: List<Outcome?> = [],  // One for each step that the intake has taken.
  read: List<Answer> = [],
  is_complete: Bool = false,
}

fn Transcript.add_step(edit self, take outcome: Outcome?) { @at_once.push(outcome) }
fn Transcript.add_answer(edit self, take answer: Answer) { @read.push(answer) }
fn Transcript.end(edit self) { @is_complete = true }

fn Transcript.step_count(self) -> Int { @at_once.size }
fn Transcript.answers(self) -> List<Answer> { @read }
fn Transcript.outcomes(self) -> List<Outcome> { merged(@at_once, @read) }
fn Transcript.has_ended(self) -> Bool { @is_complete }

// Submits some steps. Their ids count from 0, and carry on from one call to the next.
pub fn tell(edit intake: Intake, all: [Step]) {
  for step in all {
    Heard.add_step(submit(edit intake, Heard.step_count(), step))
  }
}

pub fn listen(edit results: Results, lag: Duration? = none) {
  read_each(edit results, lag, answer => Heard.add_answer(answer))
  Heard.end()
}
