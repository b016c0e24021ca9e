// The pretend candidate. It's handed only the wording of the questions, and knows nothing else.
import ./clues/catch_all
import ./clues/caution
import ./clues/clue { Clue }
import ./clues/echo
import ./clues/grammar
import ./clues/leak { Sources }
import ./clues/length
import ./clues/reading { Reading, read_all }
import ./paper/question { Question }

// A guess is one of the clues, so it can't be made without one.
pub type Attempt { pub readonly clues: List<Clue>, pub readonly guess: Clue? }
  claim (@guess is none) == @clues.is_empty()
  claim if @guess is some(guess) { @clues.has(guess) }

// The candidate picks the option that has the most clues, and breaks a tie by the kind of clue.
pub fn Attempt.new(clues: [Clue]) -> Attempt {
  claim result.clues == clues
  claim if result.guess is some(guess) {
    every other in clues { votes(clues, other.option) <= votes(clues, guess.option) }
  }

  // A tie goes to the higher kind, and the guess names the highest of its own option's clues.
  claim if result.guess is some(guess) {
    every other in clues {
      if votes(clues, other.option) == votes(clues, guess.option) {
        trust(other.kind) <= trust(guess.kind)
      }
    }
  }

  guess = copy clues.max_by(it => (votes(clues, it.option), -Int(it.kind)))
  Attempt { clues: clues.list(), guess }
}

// This is the order in README.md. It's written out, so that moving a row of Kind breaks the proof.
spec fn trust(kind: clue.Kind) -> Int {
  match kind {
    :leak => 6
    :grammar => 5
    :echo => 4
    :length => 3
    :caution => 2
    :catch_all => 1
  }
}

fn votes(clues: [Clue], option: Int) -> Int {
  claim result == clues.map(it => it.option).count_of(option)

  clues.count(it => it.option == option)
}

pub fn sit(questions: [Question]) -> List<Attempt> {
  claim result.size == questions.size

  paper = read_all(questions)
  sources = Sources(paper)
  List.filled_by(paper.size, i => Attempt(clues_in(i, paper[i], sources)))
}

fn clues_in(index: Int, asked: Reading, sources: Sources) -> List<Clue> {
  clue.Kind.all.filter_map(kind => match kind {
    :leak => leak.find(index, asked, sources)
    :grammar => grammar.find(asked)
    :echo => echo.find(asked)
    :length => length.find(asked)
    :caution => caution.find(asked)
    :catch_all => catch_all.find(asked)
  })
}
