// An option that's stated as a fact somewhere in another question.
import ../language/alphabet { alphabetical }
import ../language/words { Word }
import ./clue { Clue, standout }
import ./reading { Passage, Reading, terms_of }
import ./surname { Surname }

// Every stem and option in the paper, indexed by term, since this search runs at each keystroke.
pub type Sources {
  all: List<Source> = [],
  by_term: Map<Text, List<Int>> = Map(),
  stems_by_word: Map<Text, List<Int>> = Map(),
}

type Source {
  question: Int,
  number: Int,
  is_stem: Bool,
  passages: List<Passage>,
  terms: List<Text>,
}

// `source` is an index in `Sources.all`. There's a `surname` if that alone states the option.
type Match { source: Int, strength: Int, surname: Surname? = none }

pub fn Sources.new(paper: [Reading]) -> Sources {
  var sources = Sources {}
  for index, asked in paper {
    sources.add(index, asked.number, asked.stem, is_stem: true)
    for option in asked.options { sources.add(index, asked.number, [option]) }
  }

  sources
}

fn Sources.add(edit self, question: Int, number: Int, passages: [Passage], is_stem: Bool = false) {
  terms = terms_of(passages)
  for term in terms { @by_term.get_or_insert(term, []).push(@all.size) }
  if is_stem {
    for passage in passages {
      for word in passage.words {
        edit having = @stems_by_word.get_or_insert(word.text, [])
        if having.last() != @all.size { having.push(@all.size) }
      }
    }
  }

  @all.push(Source { question, number, is_stem, passages: passages.list(), terms })
}

// `index` is where `asked` is in the paper.
pub fn find(index: Int, asked: Reading, sources: Sources) -> Clue? {
  offered = terms_of(asked.options)
  topic = terms_of(asked.stem).filter(term => not offered.has(term))
  matches = asked.options.map(option => {
    sources.term_matches(index, option.terms(), topic)
      + sources.surname_matches(index, asked, option, topic)
  })

  option = try standout(matches.map(all => all.max_by(found => found.strength)?.strength else 0))

  answer = asked.options[option]
  best = try sources.to_quote(matches[option], answer)
  source = sources.all[best.source]
  spans = source.passages.flat_map(it => best.words_in(it, answer).map(word => it.span(word)))
  Clue {
    kind: :leak,
    option,
    reason: "Question {source.number} says “{quote(source, best, answer)}”.",
    evidence: [answer.whole_span()] + spans,
  }
}

// The strongest match. Among one question's options, a tie goes by the words and not by the order,
// so that a shuffle leaves the reason as it was.
fn Sources.to_quote(self, matches: [Match], answer: Passage) -> Match? {
  best = try matches.max_by(found => found.strength)
  if @all[best.source].is_stem { return best }
  tied = matches.filter(found => {
    found.strength == best.strength
      and @all[found.source].question == @all[best.source].question
      and not @all[found.source].is_stem
  })

  tied.min_by(found => alphabetical(quote(@all[found.source], found, answer)))
}

fn Sources.term_matches(self, asking: Int, terms: [Text], topic: [Text]) -> List<Match> {
  var hits = Map<Int, Int>()
  for term in terms {
    having = @by_term.get(term) else continue
    for source in having { hits.get_or_insert(source, 0) += 1 }
  }

  var matches = List<Match>()
  for source, count in hits {
    // A long option is seldom repeated word for word, so three terms in four will do.
    if @all[source].question == asking or count * 4 < terms.size * 3 { continue }
    shared = topic.count(term => @all[source].terms.has(term))
    if shared < topic_needed(terms, @all[source].is_stem) { continue }
    matches.push(Match { source, strength: 2 * shared + (if count == terms.size { 2 } else { 1 }) })
  }

  matches
}

// A surname that no other option has states a name, in a stem that shares another word with the
// question's own. It's as strong as any other match of part of an option.
fn Sources.surname_matches(
  self,
  asking: Int,
  asked: Reading,
  option: Passage,
  topic: [Text],
) -> List<Match> {
  name = Surname.of(option) else return []
  having = @stems_by_word.get(name.parts[0]) else return []
  if asked.options.any(other => other.place != option.place and name.is_in(other)) { return [] }

  own_terms = name.other_terms(asked.stem)
  var matches = List<Match>()
  for source in having {
    stem = @all[source].passages
    if @all[source].question == asking or not stem.any(line => name.is_in(line)) { continue }
    if not name.other_terms(stem).any(term => own_terms.has(term)) { continue }
    shared = topic.count(term => @all[source].terms.has(term))
    matches.push(Match { source, strength: 2 * shared + 1, surname: name })
  }

  matches
}

// The words of a source's passage that state the answer.
fn Match.words_in(self, passage: Passage, answer: Passage) -> List<Word> {
  if @surname is some(name) { name.words_in(passage) } else { passage.words_with(answer.terms()) }
}

// How many of the question's own terms the source has to have too. A short answer such as "6" or
// "water" turns up by chance, and two questions often offer the same option without stating it.
fn topic_needed(terms: [Text], is_stem: Bool) -> Int {
  size = terms.sum(term => term.size)
  if size < 3 { 3 } else if not is_stem { 2 } else if size < 8 { 1 } else { 0 }
}

// The source's words, from the first that matched to the last.
fn quote(source: Source, best: Match, answer: Passage) -> Text {
  parts = source.passages.filter_map(passage => {
    found = best.words_in(passage, answer)
    Text(passage.text[(try found.first()).start..(try found.last()).end])
  })

  parts.join(" … ")
}
