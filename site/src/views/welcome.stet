// The first screen, where a party is started or opened.
import uploads
import widgets/toasts
import ../rules/party { Party }
import ../rules/starts
import ../state
import ./navigation { Section }

fn begin(take opened: Party, first_section: Section) {
  navigation.show(first_section)
  state.open(opened)
}

action open_file(files: List<File>) {
  skip if running

  file = files.first() else return
  if await Files.read_text(file) is some(text) and starts.from_file(text) is some(saved) {
    begin(saved, :interview)
  } else {
    toasts.show("That file isn't a list that was saved from this page.", kind: :error)
  }
}

pub view Welcome() {
  <uploads.DropZone class="whole-page" on.files={open_file(value)}>
    <main>
      <div class="stack pitch">
        <p class="eyebrow">"For a Korean first birthday"</p>
        <h1>"Who comes to the dol?"</h1>
        <p class="lead">
          "Invite one aunt and you've invited her sister, and then all the cousins. Answer a few questions, and find out whether you're planning a family meal or a banquet."
        </p>
        if state.is_unreadable {
          <p class="alert warning" role="alert">
            "The list that was saved in this browser couldn't be read."
          </p>
        }
        <StartForm/>
        <small class="muted">
          "What you say about your relatives stays in this browser. "
          <uploads.FileButton
            class="link"
            accept=".json"
            multiple={false}
            on.files={open_file(value)}
          >
            "Open a saved file"
          </uploads.FileButton>
        </small>
      </div>
      <img
        src="/dol-table.svg"
        alt="A baby in rainbow sleeves, behind a table of rice cakes and fruit"
        width="520"
        height="400"
      />
      <Steps/>
    </main>
  </uploads.DropZone>
}

view StartForm() {
  var baby = ""

  <form on.submit={begin(starts.blank(@baby), :people)}>
    <label>
      "Baby's name" <input value={edit @baby} placeholder="Optional" autocomplete="off"/>
    </label>
    <button class="primary">"Start our list"</button>
    <button type="button" on.click={begin(starts.sample(), :interview)}>
      "Try a sample family"
    </button>
  </form>
}

view Steps() {
  <ol class="bare">
    <li>
      <h2>"List your people"</h2>
      <p>"Add households, and circles such as cousins or coworkers. A household is never split."</p>
    </li>
    <li>
      <h2>"Draw the line"</h2>
      <p>
        "Does this aunt mean that one too? The questions that move the numbers most come first."
      </p>
    </li>
    <li>
      <h2>"Book the right room"</h2>
      <p>"See which room you need, and who would come along with each extra invitation."</p>
    </li>
  </ol>
}
