// The draft number is printed on each sheet, so that a key from another draft can be told apart.
import ../paper/layout { differ_only_in_layout }
import ../paper/paper { Paper, has_one_content }
import ./checksum { checksum }
import ./printout { Version, are_marked_alike, option_lists }

part proofs/draft

// It goes by the versions too, since a later release of the page may shuffle the same text in
// another way.
pub fn draft_number(paper: Paper, versions: [Version]) -> Int {
  options = versions.flat_map(printed => all_options(printed))
  checksum((paper.content() + options).join("\n"))
}

fn all_options(printed: Version) -> List<Text> {
  claim result.map(it => it.bytes)
    == option_lists(printed.blocks).flat_map(it => it.map(option => option.bytes))

  printed.blocks.flat_map(block => if block is :question(_, _, options) {
    options.map(it => Text(it))
  } else {
    []
  })
}
