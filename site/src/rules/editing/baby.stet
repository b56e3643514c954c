// Names the baby, in the page's heading and in the parents' own household.
import unicode
import ../party { Party, Person, listed_name, own_household }
import ./names { is_same_name, looks_blank }

// It's empty if there's nothing to see, since a household's form drops anyone with such a name.
pub fn baby_name(typed: Str) -> Text {
  claim if looks_blank(unicode.trim(typed)) { result == "" } else { result == unicode.trim(typed) }

  name = unicode.trim(typed)
  if looks_blank(name) { "" } else { name }
}

pub fn with_baby(party: Party, typed: Str) -> Party {
  claim identical(result, Party { ..party, baby: baby_name(typed), households: result.households })
  claim result.households.keys() == party.households.keys()

  // The baby's name changes on the list too, and that's all that changes in any household.
  claim every id, before in party.households {
    result.households.get(id) is some(after)
      and (after.name, after.wish, after.members.size)
        == (before.name, before.wish, before.members.size)
      and every position in 0..before.members.size {
        after.members[position].circles == before.members[position].circles
          and after.members[position].age == before.members[position].age
          and after.members[position].name
            == if id == own_household
                and is_last_called(before.members, position, listed_name(party.baby)) {
                  listed_name(baby_name(typed))
                } else {
                  before.members[position].name
                }
      }
  }

  baby = baby_name(typed)
  var renamed = Party { ..party, baby }
  if edit renamed.households.get(own_household) is some(home) {
    found =
      home.members.find_last_where(person => is_same_name(person.name, listed_name(party.baby)))
    if found is some(position) { home.members[position].name = listed_name(baby) }
  }

  renamed
}

spec fn is_last_called(members: [Person], position: Int, name: Str) -> Bool {
  every other in position..members.size {
    is_same_name(members[other].name, name) == (other == position)
  }
}
