// Finds which lines make up each question. It's told only the role of each line, so no star and no
// wording can change what it finds.
import ./line { Role }

// `stem` and `options` have indexes of lines.
pub data Outline {
  number: Int,
  stem: List<Int> = [],
  options: List<Int> = [],
  has_stray_line: Bool = false,
}

pub fn outlines_of(roles: [Role]) -> List<Outline> {
  claim are_in_order(result, roles.size)
  claim every outline in result { fits(outline, roles) }

  // No option is left out of the paper, and nor is a numbered line.
  claim every at, role in roles {
    if role is :option(_) | :numbered(_) { is_covered(at, result) }
  }

  var reader = Reader {}
  for at, role in roles {
    invariant reader.is_sound(at, roles)
    invariant every done in 0..at {
      if roles[done] is :option(_) | :numbered(_) { is_covered(done, reader.outlines) }
    }

    reader.add(at, role, opens_list: opens_list(roles[at..]))
  }

  with_stray_lines(reader.outlines, roles)
}

// Whether these lines begin with a 1, and have a 2 before any option or blank line.
fn opens_list(roles: [Role]) -> Bool {
  roles[0] == :numbered(1) and roles[1..].first_where(role => role != :prose) == Role.numbered(2)
}

spec fn is_covered(at: Int, outlines: [Outline]) -> Bool {
  any outline in outlines { outline.stem.has(at) or outline.options.has(at) }
}

pub spec fn Outline.lines(self) -> [Int] { @stem + @options }

pub spec fn is_rising(lines: [Int], end: Int) -> Bool {
  every i, at in lines {
    0 <= at < end and every earlier in 0..i { lines[earlier] < at }
  }
}

// Every question has a line, and comes wholly after the one before it.
pub spec fn are_in_order(outlines: [Outline], end: Int) -> Bool {
  every i, outline in outlines {
    outline.stem.size + outline.options.size > 0
      and is_rising(outline.stem, end)
      and is_rising(outline.options, end)
      and is_before(outline.stem, outline.options)
      and every earlier in 0..i {
        outlines[earlier].is_before(outline.stem) and outlines[earlier].is_before(outline.options)
      }
  }
}

pub spec fn is_before(one: [Int], other: [Int]) -> Bool {
  every early in one {
    every late in other { early < late }
  }
}

pub spec fn Outline.is_before(self, lines: [Int]) -> Bool {
  is_before(@stem, lines) and is_before(@options, lines)
}

pub spec fn fits(outline: Outline, roles: [Role]) -> Bool {
  (every at in outline.stem { roles.get(at) is some(:prose | :numbered(_)) })
    and every at in outline.options { roles.get(at) is some(:option(_)) }
}

// `paragraph` is the latest prose outside a question. It becomes a stem if an option A follows.
// `last_statement` is the number of the last one in the latest stem, or 0.
type Reader {
  outlines: List<Outline> = [],
  paragraph: List<Int> = [],
  is_after_blank: Bool = true,
  last_statement: u32 = 0,
}

spec fn Reader.is_sound(self, end: Int, roles: [Role]) -> Bool {
  are_in_order(@outlines, end)
    and is_rising(@paragraph, end)
    and (every at in @paragraph { roles.get(at) == Role.prose })
    and (every outline in @outlines { fits(outline, roles) and outline.is_before(@paragraph) })
    and if @is_in_stem() { @paragraph.is_empty() }
}

fn Reader.add(edit self, at: Int, role: Role, opens_list: Bool) {
  match role {
    :blank => {}
    :numbered(number) if @is_statement(number) => {
      @latest().stem.push(at)
      @last_statement = number
    }
    // A question with no number of its own may have statements too.
    :numbered(number) if opens_list and not @paragraph.is_empty() and not @is_after_blank => {
      @begin(@next_number(), @paragraph + [at])
      @last_statement = number
    }
    :numbered(number) => @begin(number, [at])
    :prose if @is_in_stem() => @latest().stem.push(at)
    :prose if @is_after_blank => @paragraph = [at]
    :prose => @paragraph.push(at)
    :option(option) => @add_option(option, at)
  }

  @is_after_blank = role == :blank
}

fn Reader.add_option(edit self, option: Int, at: Int) {
  stem = replace(edit @paragraph, [])
  if @outlines.is_empty() or (option == 0 and not stem.is_empty()) { @begin(@next_number(), stem) }

  @latest().options.push(at)
}

fn Reader.begin(edit self, number: Int, take stem: List<Int>) {
  @outlines.push(Outline { number, stem })
  @paragraph.clear()
  @last_statement = 0
}

fn Reader.next_number(self) -> Int { (@outlines.last()?.number else 0) + 1 }

// A stem may list numbered statements of its own. But the next question's number begins that
// question, unless the list has counted up to it.
fn Reader.is_statement(self, number: Int) -> Bool {
  @is_in_stem()
    and not @is_after_blank
    and (number != @next_number() or number == Int(@last_statement) + 1)
}

fn Reader.is_in_stem(self) -> Bool {
  @outlines.last() is some(latest) and latest.options.is_empty()
}

fn Reader.latest(self) -> edit Outline { @outlines[@outlines.size - 1] }

// Prose among the options, or just under them, is probably the rest of an option, and a shuffle
// would part the two.
fn with_stray_lines(outlines: [Outline], roles: [Role]) -> List<Outline> {
  claim result.size == outlines.size
  claim every i, outline in outlines {
    result[i].stem == outline.stem and result[i].options == outline.options
  }

  stem_starts = outlines.filter_map(outline => outline.stem.first())
  outlines.map(outline => Outline {
    ..outline,
    has_stray_line: runs_on(outline.options, roles, stem_starts),
  })
}

fn runs_on(options: [Int], roles: [Role], stem_starts: [Int]) -> Bool {
  first = options.first() else return false
  end = options[options.size - 1] + 1
  (roles.get(end) == Role.prose and not stem_starts.has(end)) or roles[first..end].has(:prose)
}
