// An option that's stated as a fact somewhere in another question.
import ./clue { Clue, standout }
import ./reading { Passage, Reading, terms_of }

// Every stem and option in the paper, indexed by term, since this search runs at each keystroke.
pub type Sources { all: List<Source> = [], by_term: Map<Text, List<Int>> = Map() }

type Source {
  question: Int,
  number: Int,
  is_stem: Bool,
  passages: List<Passage>,
  terms: List<Text>,
}

// `source` is an index in `Sources.all`.
type Match { source: Int, strength: Int }

pub fn Sources.new(paper: [Reading]) -> Sources {
  var sources = Sources {}
  for index, asked in paper {
    sources.add(index, asked.number, asked.stem, is_stem: true)
    for option in asked.options { sources.add(index, asked.number, [option]) }
  }

  sources
}

fn Sources.add(edit self, question: Int, number: Int, passages: [Passage], is_stem: Bool = false) {
  terms = terms_of(passages)
  for term in terms { @by_term.get_or_insert(term, []).push(@all.size) }
  @all.push(Source { question, number, is_stem, passages: passages.list(), terms })
}

// `index` is where `asked` is in the paper.
pub fn find(index: Int, asked: Reading, sources: Sources) -> Clue? {
  offered = terms_of(asked.options)
  topic = terms_of(asked.stem).filter(term => not offered.has(term))
  matches = asked.options.map(option => sources.best_match(index, option.terms(), topic))
  option = try standout(matches.map(found => found?.strength else 0))

  source = sources.all[(try matches[option]).source]
  answer = asked.options[option]
  terms = answer.terms()
  Clue {
    kind: :leak,
    option,
    reason: "Question {source.number} says {quote(source, terms)}.",
    evidence: [answer.whole_span()] + source.passages.flat_map(it => it.spans_with(terms)),
  }
}

fn Sources.best_match(self, asking: Int, terms: [Text], topic: [Text]) -> Match? {
  var hits = Map<Int, Int>()
  for term in terms {
    having = @by_term.get(term) else continue
    for source in having { hits.get_or_insert(source, 0) += 1 }
  }

  var matches = List<Match>()
  for source, count in hits {
    // A long option is seldom repeated word for word, so three terms in four will do.
    if @all[source].question == asking or count * 4 < terms.size * 3 { continue }
    shared = topic.count(term => @all[source].terms.has(term))
    if shared < topic_needed(terms, @all[source].is_stem) { continue }
    matches.push(Match { source, strength: 2 * shared + (if count == terms.size { 2 } else { 1 }) })
  }

  matches.max_by(found => found.strength)
}

// How many of the question's own terms the source has to have too. A short answer such as "6" or
// "water" turns up by chance, and two questions often offer the same option without stating it.
fn topic_needed(terms: [Text], is_stem: Bool) -> Int {
  size = terms.sum(term => term.size)
  if size < 3 { 3 } else if not is_stem { 2 } else if size < 8 { 1 } else { 0 }
}

// The source's words, from the first that matched to the last.
fn quote(source: Source, terms: [Text]) -> Text {
  parts = source.passages.filter_map(passage => {
    found = passage.words_with(terms)
    Text(passage.text[(try found.first()).start..(try found.last()).end])
  })

  "“{parts.join(" … ")}”"
}
