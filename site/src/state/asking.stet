// The question that a change to the record has to pass.
import ../rules/from_today { FromToday }
import ../rules/record { Rewrite }

pub data Question { rewrites: List<Rewrite>, first_choice: FromToday? }

// A correction only counts for the days that the question named.
pub type Answer = first_choice | correct_the_past(named: List<Rewrite>) | cancel

pub var question: Question? = none
pub var times_asked = 0
var answer: Answer? = none

pub fn ask(asked: Question) -> Answer {
  // An answer mustn't count for a change that it wasn't asked of.
  if @question is not none { return :cancel }
  @question = asked
  @times_asked += 1
  on_exit(() => @question = none)
  await until @answer is not none
  @answer.take() else panic("it has been answered")
}

pub fn reply(chosen: Answer) {
  if @question is not none { @answer = chosen }
}
