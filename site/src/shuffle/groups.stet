// Which of a question's options may change places with each other.
import ../paper/references { Reference }
import ./shuffle_promise { are_peers }

// Options only change places within a group. Each option like "None of the above" ends a section,
// so nothing moves past it, and it stays where it is because it's the only one of its kind there.
// "Both A and C" only changes places with its own kind, so if it was typed below all the plain
// options, it stays below them.
pub data Group { section: Int, kind: Kind }
pub type Kind = plain | by_letter | by_position

// Has an item for each option.
pub fn groups_of(referring: [Reference]) -> List<Group> {
  claim are_groups_of(result, referring)

  List.filled_by(referring.size, i => Group {
    section: referring[..i].count(it => it == :by_position),
    kind: match referring[i] {
      :plain | :unclear => :plain
      :by_letter(_) => :by_letter
      :by_position => :by_position
    },
  })
}

pub spec fn are_groups_of(found: [Group], referring: [Reference]) -> Bool {
  found.size == referring.size
    and (every fixed, reference in referring {
      if reference == :by_position {
        every i, group in found {
          (i <= fixed) == (group.section <= found[fixed].section)
            and (i == fixed) == (group == found[fixed])
        }
      }
    })
    and every one, group in found {
      every other in 0..found.size {
        (one != other and group == found[other]) == are_peers(referring, one, other)
      }
    }
}
