// What the clues promise when an option is added, for the proofs. None of this is built.
import ../paper/references { speaks_of_others }
import ./clue { Clue }
import ./grammar
import ./length
import ./reading { Reading }

// Adding an option like "None of the above", anywhere, leaves the same option marked for its length
// or its grammar, or still none.
pub proof fn others_change_no_mark(before: Reading, after: Reading, added: Int) {
  require has_one_more(before, after, added) and speaks_of_others(after.options[added].text)
  claim if length.find(before) returns one {
    if length.find(after) returns other { mark_alike(one, other, added) }
  }

  claim if grammar.find(before) returns one {
    if grammar.find(after) returns other { mark_alike(one, other, added) }
  }

  // Every other option was there before.
  prove every at, option in after.options {
    at == added
      or (option.text == before.options[source(at, added)].text
        and identical(option.words, before.options[source(at, added)].words))
  }

  // So each clue's rule says of it what it did before.
  prove every at in 0..after.options.size {
    length.is_much_longer(after.options, at)
      == (at != added and length.is_much_longer(before.options, source(at, added)))
  }

  prove every at in 0..after.options.size {
    grammar.alone_agrees(after, at)
      == (at != added and grammar.alone_agrees(before, source(at, added)))
  }

  prove if grammar.find(before) returns some(found) {
    grammar.alone_agrees(before, found.option)
      and grammar.alone_agrees(after, moved(found.option, added))
  }

  prove if grammar.find(after) returns some(found) {
    grammar.alone_agrees(after, found.option)
      and grammar.alone_agrees(before, source(found.option, added))
  }
}

spec fn has_one_more(before: Reading, after: Reading, added: Int) -> Bool {
  identical(after.stem, before.stem)
    and after.options.size == before.options.size + 1
    and 0 <= added < after.options.size
    and every i, option in before.options {
      after.options[moved(i, added)].text == option.text
        and identical(after.options[moved(i, added)].words, option.words)
    }
}

spec fn moved(option: Int, added: Int) -> Int {
  if option < added { option } else { option + 1 }
}

spec fn source(at: Int, added: Int) -> Int {
  if at < added { at } else { at - 1 }
}

spec fn mark_alike(before: Clue?, after: Clue?, added: Int) -> Bool {
  if before is some(found) { after?.option == moved(found.option, added) } else { after is none }
}
