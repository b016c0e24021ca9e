// The paper that the page opens with, which has every kind of giveaway, and a cure for each.
import ./paper/entry { Entry }
import ./paper/manuscript { Manuscript }
import ./paper/paper { Paper }
import ./paper/question { Wording }
import ./paper/references { references }

pub const text: Str = embed "sample.txt"

// `mends` is the number of the question that's given away, which may not be the one that changes.
type Rewrite { mends: Int, from: Text, to: Wording }

fn Rewrite.new(mends: Int, from: Str, to: Str) -> Rewrite { Rewrite { mends, from, to } }

const rewrites: List<Rewrite> = [
  Rewrite(
    1,
    "An animal that hatches with gills and later grows lungs is an",
    "Which kind of animal hatches with gills and later grows lungs?",
  ),
  Rewrite(
    2,
    "Where does carbon dioxide enter a plant?",
    "Where does a plant lose most of its water?",
  ),
  Rewrite(
    4,
    "The tilt of the Earth brings longer days and steeper rays",
    "The Earth's axis is tilted",
  ),
  Rewrite(5, "Condenses the steam", "Cools the steam"),
  Rewrite(6, "None of the above", "All of the above"),
  Rewrite(7, "Which is true of metals?", "Which is true of most metals?"),
  Rewrite(7, "They are always magnetic", "They are magnetic"),
  Rewrite(7, "They never melt", "They are brittle"),
  Rewrite(7, "They are usually shiny", "They are shiny"),
  Rewrite(7, "They always sink", "They are transparent"),
  Rewrite(
    8,
    "A reaction that gives out heat is known as an",
    "What is a reaction that gives out heat called?",
  ),
  Rewrite(8, "exothermic, or heat-releasing, change", "exothermic change"),
]

// A question, without what a shuffle can change. Each option has whether it's starred.
type Gist { stem: List<Wording>, options: List<(Text, Bool)> }

fn Gist.new(asked: Entry) -> Gist {
  referring = references(asked.question())
  options = List.filled_by(referring.size, i => {
    line = asked.options[i].line
    (if referring[i] is :by_letter(_) { Text("") } else { Text(line.wording) }, line.is_starred())
  })

  Gist { stem: asked.question().stem, options: options.sorted() }
}

const originals: List<Gist> = Paper.read(text).entries.map(asked => Gist(asked))

// The paper with one of its questions mended, if that's still as it was in the sample. So must the
// question be that changes, since a fix could spoil one that the writer has made her own.
pub fn mended(written: Manuscript, index: Int) -> Text? {
  paper = written.paper
  number = (try originals.find(Gist(try paper.entries.get(index)))) + 1
  var lines = copy paper.lines
  for rewrite in rewrites {
    if rewrite.mends != number { continue }
    lines[try line_to_change(paper.entries[index..], rewrite)].wording = rewrite.to
  }

  written.notes.typed_among(lines)
}

fn line_to_change(entries: [Entry], rewrite: Rewrite) -> Int? {
  for asked in entries {
    row = (asked.stem + asked.options).first_where(it => it.line.wording == rewrite.from)
      else continue
    if originals.has(Gist(asked)) { return row.at }
  }

  none
}
