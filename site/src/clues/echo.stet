// A word from the question that comes back in just one option.
import ./clue { Clue, standout }
import ./reading { Reading, terms_of }

// Shorter terms are mostly units and symbols, which any sum repeats.
const shortest_term = 3

pub fn find(asked: Reading) -> Clue? {
  option_terms = asked.options.map(option => option.terms())
  echoed = terms_of(asked.stem).filter(term => {
    is_memorable(term) and option_terms.count(terms => terms.has(term)) == 1
  })

  option = try standout(option_terms.map(terms => terms.count(term => echoed.has(term))))

  answer = asked.options[option]
  shared = echoed.filter(term => option_terms[option].has(term))
  quotes = answer.words_with(shared).map(word => answer.quote(word)).join(" and ")
  Clue {
    kind: :echo,
    option,
    reason: "It alone echoes the question with {quotes}.",
    evidence: asked.stem.flat_map(line => line.spans_with(shared)) + answer.spans_with(shared),
  }
}

fn is_memorable(term: Str) -> Bool { term.size >= shortest_term and not term[0].is_digit() }
