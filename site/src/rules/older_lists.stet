// The allowances for lists that were saved before the forms refused some names. These are all of
// them, apart from the defaults of the fields that party.stet has gained.
import ./editing/baby { with_baby }
import ./editing/names { looks_blank }
import ./party { CircleId, Party }

// The baby's name may have nothing to see. Saving the parents' form would then drop the baby, so
// that name is cleared, and the baby is listed as "Baby".
pub fn brought_up_to_date(take party: Party) -> Party {
  if party.baby.is_empty() or not looks_blank(party.baby) { party } else { with_baby(party, "") }
}

// A circle's name may be blank, or read the same as another's. Such a circle is kept, and only its
// exact spelling can find it, which a household's form needs to keep its people there.
pub fn circle_spelled(party: Party, name: Str) -> CircleId? {
  party.circles.keys().first_where(id => party.circle(id).name == name)
}
