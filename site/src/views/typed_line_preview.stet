// Shows the households that a circle's lines will make, before they're saved.
import ../rules/editing/typed_lines { people_on_lines, read_lines }
import ./wording { name_and_age, people }

pub view TypedLinePreview(typed: Str) {
  live lines = read_lines(typed)
  live unreadable_count = @lines.count(line => line is :unreadable(_, _))

  if @lines.is_empty() { return }

  households = (@lines.size - @unreadable_count).with_noun("household", "households")

  <div class="line-preview">
    <div class="scroller" role="group" aria-label="What these lines make" tabindex="0">
      <ul class="bare">
        for index, line in @lines key index {
          match line {
            :household(household) => <li>
              <strong>{household.name}</strong>
              <span class="people">
                for position, person in household.members key position {
                  <span class="person" class.young={person.age != :adult}>
                    {name_and_age(person)}
                  </span>
                }
              </span>
              <span class="size">{people(household.members.size)}</span>
            </li>
            :unreadable(text, refusal) => <li class="unreadable">
              <strong>{text}</strong>
              <span class="size">"Can't be read"</span>
              <small>{refusal.message}</small>
            </li>
          }
        }
      </ul>
    </div>
    <p class="total" role="status">
      <span>"{households}, {people(people_on_lines(@lines))} in all"</span>
      if @unreadable_count > 0 {
        <span class="danger">"{@unreadable_count.with_noun("line", "lines")} can't be read"</span>
      }
    </p>
  </div>
}
