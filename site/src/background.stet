// What the page's slow work has in common: where it runs, and how its answer is kept.
import worker

// Does the work off the page's own thread. If the worker can't be loaded, the page does the work
// itself, since a pause is better than no answer.
pub fn run<R: Owned + Copy>(work: pure fn() -> R uses nothing) -> R {
  await worker.run(work) else work()
}

// The last answer that came, with its question. The question may have changed since, so the answer
// can only be had by asking that same one again.
pub type Latest<Question: Equal, Answer: Copy> { kept: (Question, Answer)? = none }

pub fn Latest.new() -> Latest<Question, Answer> { Latest {} }

pub fn Latest.answer_to(self, question: Question) -> Answer? {
  (asked, answer) = try @kept
  if asked == question { answer } else { none }
}

pub fn Latest.keep(edit self, take question: Question, take answer: Answer) {
  @kept = (question, answer)
}

pub fn Latest.forget(edit self) { @kept = none }

test "only the last answer is given, and only to its own question" {
  var latest = Latest<Text, Int>()
  expect latest.answer_to("one") is none
  latest.keep("one", 1)
  expect latest.answer_to("two") is none and latest.answer_to("one") == 1
  latest.keep("two", 2)
  expect latest.answer_to("one") is none and latest.answer_to("two") == 2
  latest.forget()
  expect latest.answer_to("two") is none
}
