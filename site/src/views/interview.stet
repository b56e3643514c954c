// Asks one question at a time, and shows what each answer would do.
import ../rules/above_line { people_cut }
import ../rules/interview { Answer, Question, Topic, preview_answer, questions, record }
import ../state
import ./arrivals { Arrivals }
import ./clicks { is_first_click }
import ./cost { Cost }
import ./line { Line }
import ./navigation
import ./prompts { Choice, choices, prompt }
import ./seat_changes { SeatChanges }
import ./wording { outcome_text, people }

// The questions that have been put off, in the order that they'll come back.
var postponed: List<Topic> = []

live open_questions = questions(state.current, state.proposal.invited)
pub live queue = @open_questions.sorted_by(question => @postponed.find(question.topic) else -1)

// The next party's questions would have the same topics.
task forget_postponed {
  restart on state.has_started

  @postponed = []
}

fn postpone(topic: Topic) {
  @postponed.retain(other => other != topic)
  @postponed.push(topic)
  Window.focus("question")
}

fn give(answer: Answer) {
  state.change(it => record(edit it, answer))
  Window.focus("question")
}

pub view Interview() {
  if @queue.first() is some(question) {
    <QuestionCard question={question}/>
  } else {
    <Finished/>
  }
  <Line/>
}

view QuestionCard(question: Question) {
  <section class="card stack question">
    <p class="eyebrow stake">"{people(question.stake)} at stake"</p>
    <h2 id="question" tabindex="-1">{prompt(state.current, question)}</h2>
    <Arrivals added={question.households}/>
    <div class="choices">
      for index, choice in choices(state.current, question) {
        <ChoiceCard index={index} choice={choice}/>
      }
    </div>
    <footer class="row">
      <small class="muted">
        "{@queue.size.with_noun("open question", "open questions")}. An answer can settle several, or raise another."
      </small>
      if @queue.size > 1 {
        <button class="ghost small end" on.click={postpone(question.topic)}>"Ask me later"</button>
      }
    </footer>
  </section>
}

view ChoiceCard(index: Int, choice: Choice) {
  live preview = preview_answer(state.current, state.proposal, choice.answer)
  live after = @preview.plan
  live changes_room = @after.room != state.proposal.room or @after.overflows()
  live costs_seats = not @preview.leaving.is_empty()

  <div class="choice">
    <button
      class="plain"
      aria-describedby={if @costs_seats { some("losses-{index}") } else { none }}
      on.click={if is_first_click(event) { give(choice.answer) }}
    >
      <strong>{choice.label}</strong>
      <small class.changes-room={@changes_room}>
        if @after.keeps_list_and_room(state.proposal) {
          "Still {people(@after.headcount)}"
        } else {
          "→ {outcome_text(@after)}"
        }
      </small>
      <Cost amount={@after.cost}/>
    </button>

    // This is outside the button, so that a long list opens without giving the answer.
    if @costs_seats {
      <div id="losses-{index}" class="losses">
        <SeatChanges key={choice.answer} change={:leaving} households={@preview.leaving}/>
      </div>
    }
  </div>
}

view Finished() {
  <section class="card finished">
    <div class="stack">
      if state.current.households.size < 2 {
        <h2 id="question" tabindex="-1">"Who might come?"</h2>
        <p>"List some households and circles, and the questions will start."</p>
        <div>
          <button class="primary" on.click={navigation.show(:people)}>"List your people"</button>
        </div>
      } else {
        <p class="eyebrow">"No more questions"</p>
        <h2 id="question" tabindex="-1">"You've drawn your line"</h2>
        <p class="result">{conclusion()}</p>
        <div class="row">
          <button class="primary" on.click={navigation.show(:guest_list)}>
            "See the guest list"
          </button>
          <button on.click={navigation.show(:extras)}>"Try one more"</button>
        </div>
      }
    </div>
    <img class="wide-only" src="/dol-table.svg" alt="" width="260" height="200"/>
  </section>
}

fn conclusion() -> Text {
  count = people(state.proposal.headcount)
  if state.proposal.overflows() {
    return "It's a dol for {count}, and you'll need a bigger room."
  }

  cut = people_cut(state.current, state.proposal.invited)
  fit = if cut == 0 {
    "has a seat for everyone"
  } else if state.current.budget is none {
    "leaves out {people(cut)} above your line"
  } else {
    "leaves out {people(cut)} above your line, on your budget"
  }

  "It's a dol for {count}. {state.proposal.room.name} {fit}."
}
