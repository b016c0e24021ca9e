// Has the candidate sit the paper, and only then compares its guesses with the stars.
import ./candidate { Attempt, sit }
import ./clues/clue { Clue }
import ./paper/entry { Key, has_same_wording }
import ./paper/paper { Paper, differ_only_in_stars, stars_change_no_question }

// `accepted` has those of the attempt's clues that the writer's notes accept.
pub data Marked {
  number: Int,
  option_count: Int,
  key: Key,
  attempt: Attempt,
  accepted: List<Clue> = [],
}

pub type Outcome = right | wrong | blank | unmarked

pub data Score { right: Int, out_of: Int } where 0 <= right <= out_of

pub fn mark(paper: Paper) -> List<Marked> {
  claim result.size == paper.entries.size
  claim every i in 0..result.size { result[i].key == paper.entries[i].key() }
  claim if sit(paper.questions()) returns blind {
    every i in 0..result.size { result[i].attempt == blind[i] }
  }

  attempts = sit(paper.questions())
  List.filled_by(attempts.size, i => {
    asked = paper.entries[i]
    Marked {
      number: asked.number,
      option_count: asked.options.size,
      key: asked.key(),
      attempt: attempts[i],
    }
  })
}

// Two papers with the same wording get the same guesses, wherever their stars are.
pub proof fn key_is_never_seen(one: Paper, other: Paper) {
  require one.entries.size == other.entries.size
  require every i in 0..one.entries.size { has_same_wording(one.entries[i], other.entries[i]) }
  claim if mark(one) returns first {
    if mark(other) returns second {
      every i in 0..first.size { first[i].attempt == second[i].attempt }
    }
  }

  // The candidate is handed exactly the same thing both times.
  prove identical(one.questions(), other.questions())
}

// And moving, deleting or adding an answer's star in the typed text leaves the wording the same.
pub proof fn stars_change_no_guess(one: Paper, other: Paper) {
  require differ_only_in_stars(one, other)
  claim if mark(one) returns first {
    if mark(other) returns second {
      first.size == second.size
        and every i in 0..first.size { first[i].attempt == second[i].attempt }
    }
  }

  stars_change_no_question(one, other)
  key_is_never_seen(one, other)
}

pub fn Marked.outcome(self) -> Outcome {
  claim (result == :right) == (@attempt.guess is some(guess) and @key == :answer(guess.option))
  claim (result == :blank) == (@key is :answer(_) and @attempt.guess is none)
  claim (result == :unmarked) == (@key is :faulty(_))

  :answer(answer) = @key else return :unmarked
  guess = @attempt.guess else return :blank
  if guess.option == answer { :right } else { :wrong }
}

// A clue that leads to a wrong option gives nothing away.
pub fn Marked.is_given_away_by(self, found: Clue) -> Bool { @key == :answer(found.option) }

pub fn Marked.needs_work(self) -> Bool {
  claim result == not (@key is :answer(answer) and @has_all_accepted(answer))

  @key is :faulty(_)
    or @attempt.clues.any(found => @is_given_away_by(found) and not @accepted.has(found))
}

spec fn Marked.has_all_accepted(self, option: Int) -> Bool {
  every found in @attempt.clues { found.option != option or @accepted.has(found) }
}

pub fn score(results: [Marked]) -> Score {
  claim result.right == results.count(it => it.outcome() == :right)
  claim result.out_of == results.count(it => it.key is :answer(_))

  Score {
    right: results.count(it => it.outcome() == :right),
    out_of: results.count(it => it.outcome() != :unmarked),
  }
}

// How many right guesses have all of their option's clues accepted.
pub fn accepted_guesses(results: [Marked]) -> Int {
  claim result == results.count(it => {
    it.attempt.guess is some(guess)
      and it.key == :answer(guess.option)
      and it.has_all_accepted(guess.option)
  })

  results.count(it => it.outcome() == :right and not it.needs_work())
}

// What picking at random would score, on average.
pub fn luck(results: [Marked]) -> F64 {
  results.sum(it => if it.outcome() == :unmarked { 0.0 } else { 1.0 / F64(it.option_count) })
}
