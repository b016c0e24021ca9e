// A question split into words, once, for all the kinds of clue to look through.
import ../paper/question { Question }
import ./clue { Place, Span }
import ../language/words { Word, words_in }

pub data Passage { question: Int, place: Place, text: Text, words: List<Word> }
pub data Reading { number: Int, stem: List<Passage>, options: List<Passage> }

pub fn read_all(questions: [Question]) -> List<Reading> {
  claim result.size == questions.size

  List.filled_by(questions.size, index => read_one(index, questions[index]))
}

fn read_one(index: Int, asked: Question) -> Reading {
  Reading {
    number: asked.number,
    stem: List.filled_by(asked.stem.size, i => Passage(index, :stem(i), asked.stem[i])),
    options: List.filled_by(asked.options.size, i => Passage(index, :option(i), asked.options[i])),
  }
}

fn Passage.new(index: Int, place: Place, text: Str) -> Passage {
  Passage { question: index, place, text, words: words_in(text) }
}

// The roots of the words that have meaning, in order and without repeats.
pub fn terms_of(passages: [Passage]) -> List<Text> {
  var terms = List<Text>()
  for passage in passages {
    for word in passage.words {
      if word.has_meaning() and not terms.has(word.root) { terms.push(word.root) }
    }
  }

  terms
}

pub fn Passage.terms(self) -> List<Text> { terms_of([self]) }

pub fn Passage.words_with(self, terms: [Text]) -> List<Word> {
  @words.filter(word => word.has_meaning() and terms.has(word.root))
}

pub fn Passage.spans_with(self, terms: [Text]) -> List<Span> {
  @words_with(terms).map(word => @span(word))
}

pub fn Passage.span(self, word: Word) -> Span {
  Span { question: @question, place: @place, start: word.start, end: word.end }
}

pub fn Passage.whole_span(self) -> Span {
  Span { question: @question, place: @place, start: 0, end: @text.size }
}

pub fn Passage.quote(self, word: Word) -> Text { "“{@text[word.start..word.end]}”" }
